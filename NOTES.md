# Notes

## Rules that must always hold
1. No digit of my number is ever lost, added or moved, and my extension never runs into it. That a local form leaves out the area code doesn't count.
2. The most specific pattern that matches my number is the one that groups it.
3. A number that matches no pattern is still shown, with its digits ungrouped.
4. Someone abroad sees my domestic prefix only if my country's plan requires it, or in my limited number's restricted form.
5. A reader gets a short form only where it reaches me: the national one inside my plan, and the local one inside my area. The restricted form, with its note, is the one exception.
6. While I type, every digit that I typed is where the package says it is, so my cursor stays between the same digits.
7. If my plan has patterns, `parse` never gives me a number that's longer than all of them allow.
8. If my plan has patterns, `parse` never gives me a number that starts with the domestic prefix, unless one of them can start that way. A service pattern counts only for a service number.
9. A reader outside my limited number's regions is always told where it can be dialed, and nobody else gets a note.
10. In its regions, a service number is shown as exactly its own digits, which are never another number's local or national form.
11. My number's restricted form reads back as my number and extension, from anywhere.
12. My note is in the wording of my own plan, whichever plan the number belongs to.
13. A wording never changes who gets a note, which regions it lists, or the number and extension before it.
14. What `format` writes is never refused because my extension is long.
15. If my plan's patterns have no brackets, a domestic prefix that I bracket after the country code is never saved in my number, whether I type it or paste it. A field doesn't act on a note, so in a field this covers a country code that follows "+" or my own exit prefix, and brackets that I type before the digits that follow them.
16. Holding Backspace at the end of a field empties it.
17. With a note and no country code, how my number is grouped never changes what `parse` answers.

## Other rules
SPEC.md and README.md give the rest.

**Plans**
- Plans are refused if they share a region, or if one's country code starts with another's. Regions are compared without regard to the case of A to Z, and other letters must be the same.
- A plan that keeps its prefix abroad must show it in every national form but a service number's.
- A label is refused if it's only separators. A digit that gets a label or a wording refused is a decimal one, so "²" and "一" are allowed.
- Two plans' numbers can't share exactly the same note even where their digits differ. `:clashing_note` names the last listed of the plans that it takes.
- In comparing two patterns' `only_in`, repeats don't count, but listing every region differs from listing none. `:clashing_patterns` quotes the first pattern that differs from an earlier one, after that one.

**Writing**
- A short form gives way to the next longer one if it would start like the exit prefix, if it's local and would start like the domestic prefix, or if the reader could dial another number by the same digits. So digits that could dial two numbers are shown for neither, even if that takes an international form at home. Only numbers that match a pattern count, in every region of their plan, and each but a service number is taken to be dialable after the domestic prefix. A service number itself never gives way.
- A number that matches no pattern gets the domestic prefix in its national form, and has no local form.

**Reading**
- If digits with no country code could be two numbers, `parse` takes them as a service number, or else as starting with the domestic prefix, or else as local. It also accepts a national number whose prefix was left out. But if that number starts like the prefix, the text must have no note, and the number must have no separators, or its first where its pattern has one. So "8 (432) 123-45-6" is refused in Russia, since asking again is better than saving a stranger's number.
- After a country code, `parse` drops a domestic prefix in just three cases.
  - The plan keeps it abroad.
  - It's in brackets of its own. But if a pattern could have put them there, the rest has to match a pattern, and the whole mustn't. A pattern could have if it brackets those digits, or if it opens a bracket before a number that's just those digits, since an extension's label may close it.
  - It has no such brackets, the rest matches a pattern, and no pattern starts like the prefix.

  A service pattern's start and brackets count only for a service number. Dropping a prefix goes by all the digits after the country code, and refusing a stray one goes by those that are left. So with the service number 000, "+61 (0)000" and "+61 0000" are read as it, and "+61 (0)00" is refused.
- A note needs its round brackets, commas between its regions, and any space that its wording has beside the "%". Other spaces between its words and separators around it don't matter. One that's just as `format` writes it always means the plan that it's written for, even with full-width brackets around it, or other separators than an opening bracket before it. Any other is refused if the wordings let it mean two plans.

**Fields**
- A field groups the digits before a note as if there were none. A pattern that matches the digits as they are beats one that needs more. Digits with no prefix are taken as local while the pattern that best fits them, after the reader's area code, has a local form. Service patterns don't count for what follows a domestic prefix or the reader's area code.
- A field makes typed digits of any script 0 to 9. From the first letter or sign, even one that starts the text, it leaves the rest as it is.
- After a country code, a field sets apart a prefix that isn't dialed there, as in "+44 0 20 7", while the rest could come to match.
- A field keeps the brackets that a prefix or a note may need, and drops other separators at the end. So a pattern's bracket closes only when the next digit comes.
  - Right after a country code, an opening bracket stays, as " (", while only the domestic prefix or the start of it follows. Once the prefix is closed, both brackets stay, even if no pattern matches. Any other digit after the opening one is grouped as usual. There a field puts no brackets of its own around digits that could be the prefix, even if the pattern has them.
  - Opening brackets after the last digit stay, in the width that they were typed. So a note that's typed key by key keeps those, but loses any other separators before its first letter or sign, even a space.
