# Notes

## Open questions about the spec
- Is the area code part of "the subscriber's own number"? A local form has to leave it out, so it does, but only for a reader in that area.
- What's "most specific"? Here it's the pattern that matches the fewest numbers, and not the one with the longest fixed start. So `x55` beats `8xx`.
- What if someone types a domestic prefix after a country code that doesn't need it? Dropping it would lose a typed digit, so the field sets it apart, as in "+44 0 20 7". It doesn't add brackets, as in "+44 (0)20 7", since `parse` takes those as the writer's word that the digit is a prefix, and the field can only guess.
- May an extension's label be only separators, as in the German "030 123-45"? Such a plan is refused, since that text is also the number 3012345, and rule 1 would be broken. Allowing it would need an exception to that rule.
- If a plan lets the same digits dial two numbers, as with a local 112 and a national 112 that needs no prefix, which one do they reach? A plan can't say, so neither number is shown that way, even if that takes an international form at home.
- Should `parse` accept a number that matches no pattern? After a country code it does, and keeps every digit. So a stray prefix can stay in ("+44 0800 1111", "+7 8 812 123 45 67"), and so can an extension or a second number that follows separators alone ("+1 406 555 0123 / 0124"). Typing "(0)" key by key doesn't help, since a field drops a bracket that no digit follows. Refusing these would also refuse real numbers that the plans don't list.
- Should `parse` forgive a prefix that's missing or stray, if that makes a number match? It does, and so it can take one number for another. In Russia the unmatched 121234567 is shown as 8121234567, which reads as 812 123-45-67. The unmatched "+44 02079460958" reads without its 0, and an unfinished local number can read as a short national one. A strict `parse` would end that, but would refuse "+44 020 7946 0958" and "20 7946 0958".
- Is "8 (432) 123-45-6" in Russia a digit short, or is it 843 212-34-56 with no prefix? `parse` refuses it, since accepting it would turn a slip into a stranger's number. A field shows 8432123456 that way, so someone who enters that number there has to add the prefix.

## Rules that must always hold
1. No digit of my number is ever lost, added or moved, and my extension never runs into it.
2. The most specific pattern that matches my number is the one that groups it.
3. A number that matches no pattern is still shown, with its digits ungrouped.
4. Someone abroad sees my domestic prefix only if my country's plan requires it.
5. A reader gets a short form only where it reaches me: the national one inside my plan, and the local one inside my area.
6. While I type, every digit that I typed is where the package says it is, so my cursor stays between the same digits.

## Other rules
- A local form that would start like the domestic or the exit prefix gives way to the national form. A national form that would start like the exit prefix gives way to the international one.
- A short form also gives way to the next longer one if the reader could dial another number by the same digits. Only numbers that match a pattern count, and each is taken to be dialable after the domestic prefix.
- A number that matches no pattern gets the domestic prefix in its national form, and has no local form.
- A region that no plan lists gets the "+" form. Regions are compared without regard to the case of A to Z. Other letters must be the same.
- The extension's label comes from the reader's plan. A plan is refused if its label has a digit, or is only separators. Any other character will do, even one that can't be seen.
- Plans are refused if they share a region, or if one's country code starts with another's.
- A plan that keeps its prefix abroad must show it in every national form.
- No form rewrites digits, so a plan can't insert any in the middle of a number, as Argentina's mobile "15" would need.
- Typed digits of any script become 0 to 9.
- While typing, a pattern that matches the digits as they are beats one that needs more. Digits with no prefix are taken as local while the pattern that best fits them, after the reader's area code, has a local form.
- After a country code, a field puts no brackets of its own around digits that could be the domestic prefix, even if the pattern has them. It keeps those that are already around a prefix, even if no pattern matches.
- While typing, no separator follows the last digit, so a bracket closes only when the next digit comes.
- From the first letter or sign, such as "ext" or "#", typed text is left as it is. Letters aren't turned into keypad digits.
- `parse` refuses a country code that has no plan, and a number with no country code that matches no pattern.
- If digits with no country code could be two numbers, `parse` takes them as starting with the domestic prefix, or else as local. It also accepts a national number whose prefix was left out. But if that number starts like the prefix, it must have no separators, or its first must be where its pattern has one.
- After a country code, `parse` drops a domestic prefix only if the plan keeps it abroad, if it's in brackets of its own, or if the rest matches a pattern and no pattern starts like the prefix. If one of the plan's patterns could have put the brackets there, they count only when the rest matches a pattern and the whole doesn't.
- After a country code, `parse` accepts a number that matches no pattern, with two exceptions if its plan has patterns. It refuses one that starts with the domestic prefix if no pattern can, and otherwise one that's longer than every pattern, with its optional digits. A dropped prefix and the extension don't count.
- `parse` reads an extension after "x", "ext", "extension", ";ext=", "#", "," or any plan's label.
