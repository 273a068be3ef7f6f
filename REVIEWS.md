# Reviews

## 2027-01-08, at 9ca5dfc
### What was tried
Everything went through a separate program that imports the package. Unless a case says otherwise, the plans are the demo's, with the last two tickets' kinds of limited numbers, service numbers and wordings added. The plan for 81 has the domestic prefix 0 and no patterns, as in TICKET.md.

- `format` against a newly written model, for 200,000 numbers under 4,000 generated pairs of plans. They always agreed. Of the 43,427 that matched a pattern, all but one read back (bug 3), directly and from a field.
- 200,000 texts of mixed digits, signs, scripts and notes, with the cursor at any byte. There was no panic, and no wrong digit, position or cursor.
- By hand: notes in eight languages, bad wordings, remarks that look like notes, two numbers in one text, and numbers that are a digit short. Each text was parsed, pasted into a field and typed key by key.
- Sizes. Texts of two to six million characters take under 1 s. 250 plans, each with its own wording and 200 limited patterns, are checked in 2 s. A call's time grows with its plan's patterns: `format` takes 0.2 ms with 5,000, and 6 ms with 100,000.

### Bugs, worst first
1. **A domestic prefix in full-width brackets becomes part of the number.**
   - Input: `parse("+81（0）3 1234 5678")`, or "＋８１（０）３－１２３４－５６７８", as a Japanese keyboard gives it.
   - Right answer: 81 312345678, as for "+81 (0)3 1234 5678". NOTES.md has `parse` drop a prefix that's in brackets of its own, and has a field keep those brackets. The package accepts these brackets, and full-width digits and "＋" too.
   - What it did: it gave 81 0312345678 with no error, so a reader in the US is told to dial "011 81 0312345678". A field drops the pasted brackets, and shows "+81 0312345678". `parse` gives the same number with the patterns `x xxxx xxxx` and `xx xxxx xxxx`. Where no pattern can start with 0, good text is refused instead: "+44（0）800 1111" fails with `:stray_prefix`, though "+44 (0)800 1111" is read.
2. **A note in capitals is refused in Turkish, Greek and some German.**
   - Input: with a plan whose wording is "yalnızca %", `parse("0800 123 4567 (YALNIZCA GB)")`. Likewise "(ΜΟΝΟ GB)" for "μόνο %", and "(AUSSCHLIESSLICH GB)" for "ausschließlich %".
   - Right answer: 44 8001234567. These are the usual capitals of those words, and NOTES.md says that a note's case doesn't matter.
   - What it did: each failed with `:not_digits`. So does the extension "DAHİLİ 12" under the label " dahili ". "(ТОЛЬКО GB)" is read.
3. **`format` can leave a bracket open.** It takes an unusual pattern, whose bracket closes among its optional digits.
   - Input: 49 301234567 under `30 xxxxx (??) ??`, for `Location {}`.
   - Right answer: a finished number with no open bracket, or a refusal of the plan.
   - What it did: it wrote "+49 30 12345 (67".
   - On contrived plans this breaks rule 11. Give the code 9 the region AA, the prefixes 0 and 00, and `(x?) ?` only in AA. For a reader whose label is " (p) ", the number 0 with the extension 7 is "+9 (0 (p) 7 (AA only)", and `parse` refuses that with `:no_digits`.

### For the owner to decide
Each of these was seen, and follows the rules as they're written, but could hurt a user.

1. **A field can turn a refusal into a stranger's number.** "8 800 123-45-6 (nur RU)" is a digit short, and `parse` refuses it. A field in DE makes it "8800123456 (nur RU)", which is read as 7 8800123456, with the prefix as its first digit.
2. **A prefix's brackets are lost when they're typed key by key.** "+81 (0)3 1234 5678" is 312345678 if it's pasted, but 0312345678 if it's typed, with no error. Where the plan's patterns catch that, good text is refused, as "+7 (8) 916 123 45 67" is. A note that's typed straight after the number is refused too.
3. **A second number can be saved as an extension.** "020 7946 0958, 020 7946 0959" in GB has the extension 02079460959. "+44 20 7946 0958 x12" with "020 7946 0959" on the next line has the extension 1202079460959.
4. **Nothing is too short after a country code.** "+1 406 555 012" and "+1 4" are accepted. "+44 0116 123", an unfinished Leicester number, is read as the helpline 116123, though "0116 123" in GB is refused for that very reason.
5. **The text to store depends on the plans.** "0800 123 4567 (GB only)" stops parsing if its pattern is removed, while "+44 800 123 4567" still works. With no plan for 46, `format` writes "+46 812345678", which `parse` refuses.
6. **A short form can start with an emergency number.** With 110 as a service number, 49 301101234 is "1101234" in Berlin, and 1 4069111234 is "911-1234" in its area. Only the plan's patterns can rule such numbers out, and README.md doesn't say that they should.
7. **A remark can be taken for a note.** "312 555 0123 (IT only)", written in the US about a help desk, is read as the Italian mobile 39 3125550123.
8. **An extension after a separator joins the number.** "+49 30 123456-12" is read as 3012345612, and a field removes the dash.
9. **A label can be invisible.** With U+FE0F as the label, 5550123 with the extension 12 looks like "555012312".

## 2027-01-08, at 1411674
The code is the same as in the review above, so its findings stand. This one looked elsewhere.

### What was tried
Everything went through a separate project that got the package by `stet add`. Unless a case says otherwise, the plans are the demo's.

- `parse` against a new model of NOTES.md's rules, with and without a country code or an area code, for 266,000 texts under 4,400 generated plans. The number or the error always agreed. All 106,553 numbers that it accepted read back from the text to store, even those that matched no pattern.
- The same texts pasted into a field. Formatting twice changed nothing, and a field never turned one number into another. It did change which texts are refused (gaps 2 and 6).
- 52,000 local, national and international forms, pasted and typed key by key. A field showed each as `format` does, apart from the brackets that NOTES.md says it leaves out.
- Every Unicode character between two digits. Digits' values agreed with Python's tables, which lack the newest 110.
- By hand: Backspace from every cursor position in four numbers, Delete, vanity numbers, repeated and odd patterns, slips in JSON, and README.md's three examples.
- Hostile labels and notes of a million characters, under 250 plans that each have their own label and wording. `parse` took at most 0.5 s. A pattern of 50,000 digits is checked in 0.3 s.

### Bugs
1. **A field can drop an opening bracket and keep the closing one.** It's only cosmetic, since no digit changes.
   - Input: `format_partial("(800) FLOWERS", Location { region: "US" })`, or the same with "1 (800) FLOWERS".
   - Right answer: both brackets or neither. They were typed as a pair, and no more typing can balance what's left.
   - What it did: it showed "800) FLOWERS" and "1-800) FLOWERS".

### For the owner to decide
Each of these was seen, and follows the rules as they're written, but could hurt a user.

1. **A pattern that another hides is accepted, and its `only_in` is ignored.** List the service pattern `911` once for US and once for CA, and a reader in Canada is told "911 (US only)". Add `800-xxx-xxxx`, only in US and CA, and a reader in GB is still told to dial "00 1 800-555-0123", since the demo has a narrower pattern for grouping.
2. **One pattern that starts with `x` lets the domestic prefix into any number of its plan.** Give 81 the prefix 0 and the patterns `3 xxxx xxxx`, `xx xxx xxxx` and `xx xxxx xxxx`. "+81 03 1234 5678" is read as 0312345678, and in JP the unfinished "03 1234 567" as 031234567. "(0)3 1234 567" is refused, but accepted once it's been through a field. With `[1-9]` for each leading `x`, the first is read rightly and the second refused. README.md doesn't advise that.
3. **An incomplete plan can lose a digit of a correctly written number.** Give 375 the prefix 8 and only `[1-4]x xxx-xx-xx`. "+375 820 123 4567" is read as 201234567, with no error. Only README.md's last paragraph hints at this. Its section on numbers that match no pattern says just that they can be turned away.
4. **With an area code, whatever has a local number's length is taken as local.** In the area 406, the unfinished "(212) 555-0" is read as 4062125550, despite its brackets. In Berlin, "(30) 123456", with the prefix left out, is read as 3030123456.
5. **A true note can change the number.** Add the service pattern `116 xxx` for GB. Written in the US, "011 44 116 123" is the helpline, but "011 44 116 123 (GB only)" is 44 1144116123, in Sheffield.
6. **A field can spoil good text that's pasted.** In RU, `parse` reads "(843) 212-34-56", but a field makes it "8 (432) 123-45-6", which is refused. With no plan for 46, "+46 (0)8 123 456 78" becomes "+460812345678", which no longer shows that the 0 isn't dialed.
7. **An area code that has the domestic prefix isn't refused.** Add `xxx xxxx???` for 49, with the local form `xxxx???`. With the area code "030", "123456" is read as 49 030123456.
8. **A misspelled field in JSON can remove a limit.** `json.decode` skips `"onlyIn"`, so a reader in the US is told to dial "011 44 800 123 4567". The demo uses `json.decode_strict`, but README.md doesn't say to.
9. **The Delete key sticks at a separator.** With the cursor at the start of "(406) 555-0123", or right after the "020" of "020 7946 0958", the field puts back what's deleted and leaves the cursor there. Backspace steps over it.
10. **Some ordinary text is refused.** After a number, ", ext. 12" is read, but ", extension 12", ", x12", ", poste 12" and " ext: 12" aren't. Nor is a note whose accents are separate characters, such as "(chỉ GB)" with U+0309 under the wording "chỉ %".
