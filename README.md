# cablemark

Opens a draft cable in your editor, and checks its markings when you close it. If anything is wrong,
the draft reopens with an error line above each place. A draft that passes is saved with the right
banner at the top and the bottom.

    stet build
    tmp/main --office example/office.json cable.txt

The cable needn't exist yet, and the editor is the one in VISUAL or EDITOR. If you write

    (U) SUBJECT: Harbor talks

    (C//NF) Blue Heron met the minister.

it reopens as

    (U) SUBJECT: Harbor talks

    #>> ERROR: "Blue Heron" needs a paragraph marked at least (S). <<#
    (C//NF) Blue Heron met the minister.

Change the C to S, and the cable is saved as SECRET//NOFORN. You can leave the error lines in, since
they're removed for you. Don't write inside one.

- **Markings** are (U), (C), (S) or (TS), with any caveats as in (S//OC/NF).
- **The banner** can be left out. If you write one, it has to agree with the paragraphs.
- **To give up,** close a reopened draft without changing it. The cable stays as it was, and your
  text is kept in a file such as cable.txt.draft-1. Add `--from cable.txt.draft-1` to go on with it.
- **The office's file** lists its caveats in their fixed order, and its sensitive terms with their
  levels, as [example/office.json](example/office.json) does. Name it with `--office` or in
  CABLEMARK_OFFICE.
- **The exit code** is 0 if the cable was saved. It's 1 if you gave up, the editor failed or someone
  else changed the cable, and 2 for a wrong setting or a file that can't be read or written.

[NOTES.md](NOTES.md) has the finer rules.

## What's proved
- Apart from the editor's file and the backup, all that's ever saved is the text that the check made
  of a draft that passed.
- That text's first and last lines are the banner. Its level is the highest of the paragraphs', and
  its caveats are exactly the union of theirs, in the office's order.
- A draft passes only if all of its text, apart from banner lines, is in paragraphs that begin with
  a known level, and no paragraph is marked below a term that was found in it.
- A draft doesn't pass if any line has an error line's opening or closing mark.
- Removing the error lines from a reopened draft gives back exactly the text that they were put into.

## What's only tested
- Reading a marking's caveats, spelling out the banner, and finding the terms.
- Starting a paragraph at a marking with no blank line above it, and noticing one in mid-line.
- That a correct draft passes, that a wrong banner doesn't, and that each error is in the right place.
- That the paragraphs are copied unchanged between the banners.
- That your text survives a failed editor, a power cut, a full disk or a second officer's save.
