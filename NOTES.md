# Notes

## Open questions
- **Does a wrong banner reopen the draft, or is it just corrected?** The spec says both. Here a
  banner that states another level or other caveats than the paragraphs reopens the draft, since
  the paragraphs may be what's wrong, and lowering a banner unasked could release a secret. One
  that's missing, or says the right thing in another order or by short names, is corrected.
- **May anything come before a marking?** The spec says that every paragraph begins with one. So
  `1. (S) Text` is refused, and header lines such as the subject need a marking too.
- **Does a paragraph "contain" a term that's only part of a word?** Here it doesn't, or a term such
  as ACE would force up every paragraph about peace. So the office has to list plurals, and
  spellings such as "safehouse", too. A term that's typed with another alphabet's lookalike letters
  isn't found either.
- **Must a blank line divide paragraphs?** Here it needn't, so a mistyped marking on the next line has
  to be told from text. What passes as part of the paragraph above is a line with no marking at all,
  even if it's indented or numbered, and one such as `(5) Two`, `<S> Two` or `(SBU) two`. Treating
  every line as a paragraph would close that gap, and would rule out wrapped text and lists.
- **Should a badly mistyped marking in mid-line be an error?** `(Secert)`, `(NF)`, `(SBU)`,
  `[S//NF]` and `2(S)` pass there, even after a paragraph's number, and so are left out of the
  banner. Refusing them would also refuse acronyms and references, and moving a line break wouldn't
  mend those.
- **Must text that isn't UTF-8 come back exactly?** The spec says that the officer's text does. But
  Stet's call to the editor replaces each such byte with U+FFFD and removes the file, so those
  letters have to be retyped, and aren't in the backup. Keeping them means running the editor
  ourselves.
- **Is what's typed inside an error line the officer's text?** Here it's removed with the line, with
  no warning, and so is a line of that form that the officer typed. The alternative is to remove
  only the exact lines that were inserted, and refuse any other.
- **Should `--from` notice that the cable changed after the draft was kept?** Here it doesn't, so a
  colleague's save between the two runs is overwritten. Noticing means storing the old cable's hash
  with each draft.
- **May a mistake in the office's file be shown with its term?** Here it is, on standard error, so
  that it's easy to find. The alternative is to give only the term's position.
- **Are there other levels than U, C, S and TS?** The spec says "such as". Here there are just these.

## Rules that must always hold
The open questions above give the known exceptions.
1. A saved cable's banner, at the top and the bottom, states the highest level of its paragraphs.
2. That banner has every caveat of its paragraphs and no other, in the office's order.
3. Every saved paragraph begins with a valid portion marking.
4. No saved paragraph is marked below a sensitive term that it contains.
5. Taking the error lines out of a reopened draft gives back exactly what I wrote.
6. No error line ever reaches a saved cable.
7. I never lose text that I saved in my editor, and nor does anyone else who changed the cable.

## Other rules
- A paragraph starts after a blank line, and at any line that begins with a marking, even a mistyped
  one. That's a bracket that starts with a level or a caveat, give or take a slip, as `(s)`,
  `(Secert)`, `(S NF)`, `(NF)`, `[S]` and `S//NF` do. If it's only text, such as `(Secret Service)`,
  move the line break. `(U.S.)` and `(C-130)` are taken for names. A marking may be indented, and has
  to fit on one line.
- A line that begins with `(c)`, `C)` or a word or two of capitals in brackets, as `(SBU) Two` does,
  is an error. That's unless a small letter, a period, a comma or a semicolon comes next, or it's a
  list's letter and the paragraph has the letter before or after it too.
- A line with only spaces and invisible characters is blank. Only LF or CR LF ends a line. Any
  other line break in a line of text is an error, and so is any control character but a tab.
- A caveat in brackets or after a slash, just behind a paragraph's marking, is an error, as in
  `(S) (NF)` and `(S)//NF`.
- A marking in mid-line is an error if it has a higher level or another caveat than its paragraph's,
  or is mistyped as `(Secret)`, `(S NF)` and `(SS//NF)` are. One letter that's attached to a word,
  as in `DOCUMENT(S)`, isn't a marking, and nor is the word `(secret)`.
- A marking that's typed with invisible or full-width characters, or with Cyrillic or Greek capitals
  that look like Latin ones, is noticed as if it were plain, but can't mark a paragraph.
- A banner is in capitals, alone on the first line, or on the last after a blank one. A line that
  reads as a banner anywhere else is an error, even if it's spaced as `S E C R E T` or
  `SECRET NOFORN`.
- While paragraphs have errors, a banner that's too high isn't reported, since they may yet need it.
- Caveats may be typed in any order, by either name, and at any level. Their names are made of
  capitals, digits, hyphens, commas and spaces, so each `REL TO …` list is a caveat of its own.
- Terms match whatever their case and accents, and whatever spaces, line breaks or punctuation stand
  between their words. A hyphen at a line's end, or an invisible character, is read both as joining
  a word and as dividing two. A term that's listed twice needs the higher level.
- Any whole line of the form `#>> ERROR: … <<#` with no other `<` is an error line, whoever typed it.
  Any other line with either mark is an error, so a damaged one is neither dropped nor saved.
- Saving puts one blank line between each banner and the body, keeps each line's LF or CR LF, and
  drops a byte order mark.
- Drafts have to be UTF-8. The character U+FFFD, which stands for bytes that weren't, is an error.
- An empty draft, or an editor that exits with an error, saves nothing.
- Drafts stay in the cable's folder. They, and new cables, can be read only by their owner.
- Each edit is kept in CABLE.draft-N once the editor closes, and the run removes that file if it
  saves the cable. If the disk won't take the text, it's printed before the draft reopens or the run
  gives up, on standard error if need be. A run that's killed while the editor is open also leaves the
  editor's `tmp-…-draft.txt`. A kill in the instant after the editor closes can lose that one edit.
- `--from` replaces whatever the cable holds now, and never removes the file that it names.
- A draft's errors aren't printed on the terminal, since they quote sensitive terms.
