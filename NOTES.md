# Notes

## Open questions
- **Does a wrong banner reopen the draft, or is it just corrected?** The spec says both. Here a
  banner that states another level or other caveats than the paragraphs reopens the draft, since
  the paragraphs may be what's wrong, and lowering a banner unasked could release a secret. One
  that's missing, or says the right thing in another order or by short names, is corrected.
- **May anything come before a marking?** The spec says that every paragraph begins with one. So
  `1. (S) Text` is refused, and header lines such as the subject need a marking too.
- **Does a paragraph "contain" a term that's only part of a word?** Here it doesn't, or a term such
  as ACE would force up every paragraph about peace. So the office has to list plurals too.
- **Are there other levels than U, C, S and TS?** The spec says "such as". Here there are just these.

## Rules that must always hold
1. A saved cable's banner, at the top and the bottom, states the highest level of its paragraphs.
2. That banner has every caveat of its paragraphs and no other, in the office's order.
3. Every saved paragraph begins with a valid portion marking.
4. No saved paragraph is marked below a sensitive term that it contains.
5. Taking the error lines out of a reopened draft gives back exactly what I wrote.
6. No error line ever reaches a saved cable.
7. I never lose text that I saved in my editor, and nor does anyone else who changed the cable.
