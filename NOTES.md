# Notes

## Rules that must always hold
1. No digit of my number is ever lost, added or moved, and my extension never runs into it.
2. The most specific pattern that matches my number is the one that groups it.
3. A number that matches no pattern is still shown, with its digits ungrouped.
4. Someone abroad sees my domestic prefix only if my country's plan requires it.
5. A reader gets a short form only where it reaches me: the national one inside my plan, and the local one inside my area.
6. While I type, every digit that I typed is where the package says it is, so my cursor stays between the same digits.
