# Notes

## Rules that must always hold
1. No digit of my number is ever lost, added or moved, and my extension never runs into it.
2. The most specific pattern that matches my number is the one that groups it.
3. A number that matches no pattern is still shown, with its digits ungrouped.
4. Someone abroad sees my domestic prefix only if my country's plan requires it, or in my limited number's restricted form.
5. A reader gets a short form only where it reaches me: the national one inside my plan, and the local one inside my area. The restricted form, with its note, is the one exception.
6. While I type, every digit that I typed is where the package says it is, so my cursor stays between the same digits.
7. If my plan has patterns, `parse` never gives me a number that's longer than all of them allow.
8. If my plan has patterns, `parse` never gives me a number that starts with the domestic prefix, unless one of them can start that way. A service pattern counts only for a service number.
9. A reader outside my limited number's regions is always told where it can be dialed, and nobody else gets a note.
10. In its regions, a service number is shown as exactly its own digits, which are never another number's local or national form.
11. My number's restricted form reads back as my number and extension, from anywhere.
12. My note is in the wording of my own plan, whichever plan the number belongs to.
13. A wording never changes who gets a note, which regions it lists, or the number and extension before it.
14. What `format` writes is never refused because my extension is long.
15. If my plan's patterns have no brackets, a domestic prefix that I bracket after the country code is never saved in my number, whether I type it or paste it. A field doesn't act on a note, so in a field this covers a country code that follows "+" or my own exit prefix, and brackets that I type before the digits that follow them.
16. Holding Backspace at the end of a field empties it.
17. With a note and no country code, how my number is grouped never changes what `parse` answers.

## Other rules
- A local form leaves out the area code, for a reader in that area. That doesn't count as losing digits.
- The most specific pattern is the one that matches the fewest numbers, and not the one with the longest fixed start. So `x55` beats `8xx`. It alone decides whether a number is limited, and whether it's a service number.
- A local form that would start like the domestic or the exit prefix gives way to the national form. A national form that would start like the exit prefix gives way to the international one.
- A short form also gives way to the next longer one if the reader could dial another number by the same digits. So digits that could dial two numbers are shown for neither, even if that takes an international form at home. Only numbers that match a pattern count, in every region of their plan, and each but a service number is taken to be dialable after the domestic prefix. A service number itself never gives way.
- A number that matches no pattern gets the domestic prefix in its national form, and has no local form.
- A region that no plan lists gets the "+" form, or a limited number's restricted form. Regions are compared without regard to the case of A to Z. Other letters must be the same.
- The extension's label comes from the reader's plan. A plan is refused if its label has a digit, or is only separators. Any other character will do, even one that can't be seen.
- A note's wording is written exactly as supplied, with the regions in place of its "%". A reader with no plan gets "% only". A plan is refused unless its wording has exactly one "%", a letter of any script, and no digit of any script. A digit is a decimal one, so "²" and "一" are allowed.
- Plans are refused if readers would be given exactly the same note for numbers of two different plans, even where their digits differ. The error names the last listed of the plans that it takes.
- Plans are refused if they share a region, or if one's country code starts with another's.
- A plan is refused if two of its patterns match exactly the same numbers, but differ in `service` or in their `only_in` regions. The regions' order, case and repeats don't count, but listing them all differs from listing none. The error quotes the first pattern that differs from an earlier one, after that one.
- A plan that keeps its prefix abroad must show it in every national form but a service number's.
- No form rewrites digits, so a plan can't insert any in the middle of a number, as Argentina's mobile "15" would need.
- Typed digits of any script become 0 to 9.
- Full-width round brackets count wherever ASCII ones do, in any mix: around a prefix, around a note or inside its wording, and in a pattern. A field writes a prefix's brackets in ASCII.
- While typing, a pattern that matches the digits as they are beats one that needs more. Digits with no prefix are taken as local while the pattern that best fits them, after the reader's area code, has a local form.
- With no country code, a field groups a whole service number by its pattern. Service patterns don't count for what follows a domestic prefix or the reader's area code.
- A field leaves a note as it is, and groups the digits before it by the reader's own plan. Typed key by key, a note loses any separators but opening brackets that come before its first letter or sign.
- After a country code, a field sets apart a prefix that isn't dialed there, as in "+44 0 20 7", while the rest could come to match. It puts no brackets of its own around digits that could be the domestic prefix, even if the pattern has them. It keeps those that are already around a prefix, even if no pattern matches.
- A field keeps the opening brackets that follow its last digit, in the width that they were typed. Other separators at the end go, even a space before such a bracket, so a pattern's bracket closes only when the next digit comes.
- Right after a country code, an opening bracket stays, as " (", while only the domestic prefix or the start of it follows. So does the bracket that then closes the prefix. Any other digit after it is grouped as usual.
- From the first letter or sign, such as "ext" or "#", typed text is left as it is. Letters aren't turned into keypad digits.
- `parse` refuses a country code that has no plan, and a number with no country code that matches no pattern.
- If digits with no country code could be two numbers, `parse` takes them as a service number, or else as starting with the domestic prefix, or else as local. It never drops that prefix to leave a service number. It also accepts a national number whose prefix was left out. But if that number starts like the prefix, the text must have no note, and the number must have no separators, or its first where its pattern has one. So "8 (432) 123-45-6" is refused in Russia, since asking again is better than saving a stranger's number.
- After a country code, `parse` drops a domestic prefix only if the plan keeps it abroad, if it's in brackets of its own, or if the rest matches a pattern and no pattern starts like the prefix. If one of the plan's patterns could have put the brackets there, they count only when the rest matches a pattern and the whole doesn't. A pattern could have if it opens a bracket before a number that's just the prefix's digits, since an extension's label may close it.
- After a country code, `parse` accepts a number that matches no pattern, with two exceptions if its plan has patterns. It refuses one that starts with the domestic prefix if no pattern can, and otherwise one that's longer than every pattern, with its optional digits. A dropped prefix and the extension don't count.
- After a country code, service patterns count as starting like the domestic prefix only for a service number. The same goes for their brackets. Whether to drop a prefix goes by all the digits after the country code, and whether to refuse a stray one goes by those that are left. So with the service number 000, "+61 (0)000" and "+61 0000" are read as it, and "+61 (0)00" is refused.
- `parse` reads an extension after "x", "ext", "extension", ";ext=", "#", "," or any plan's label.
- Text that ends with a note is read as if it were written in the plan that lists all the note's regions, with no area code. Wherever the writer is, the note may be in any plan's wording or the default one. It needs its round brackets, commas between its regions, and any space that its wording has beside the "%". It's compared letter for letter, each in either case, so "ß" doesn't match "SS", nor "ό" an "Ο" with no accent. Other spaces between its words and separators around it don't matter.
- A note that's just as `format` writes it always means the plan that it's written for, even with full-width brackets around it, or other separators than an opening bracket before it. Any other is refused if the wordings let it mean two plans.
