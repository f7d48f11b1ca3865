# cablemark

Opens a draft cable in your editor, and checks its markings when you close it. If anything is wrong,
the draft reopens with an error line above each place. A draft that passes is saved with the right
banner at the top and the bottom.

    stet build
    tmp/main --office example/office.json cable.txt

The cable needn't exist yet, and the editor is the one in VISUAL or EDITOR. If you write

    (U) SUBJECT: Harbor talks

    (C//NF) Blue Heron met the minister.

it reopens as

    (U) SUBJECT: Harbor talks

    #>> ERROR: "Blue Heron" needs a paragraph marked at least (S). <<#
    (C//NF) Blue Heron met the minister.

Change the C to S, and the cable is saved as SECRET//NOFORN. You can leave the error lines in, since
they're removed for you. Don't write inside one.

- **Markings** are (U), (C), (S) or (TS), with any caveats as in (S//OC/NF).
- **The banner** can be left out. If you write one, it has to agree with the paragraphs.
- **To give up,** close a reopened draft without changing it. The cable stays as it was, and your
  text is kept in a file such as cable.txt.draft-1. Add `--from cable.txt.draft-1` to go on with it.
- **The office's file** lists its caveats in their fixed order, and its sensitive terms with their
  levels, as [example/office.json](example/office.json) does. Name it with `--office` or in
  CABLEMARK_OFFICE.
- **The exit code** is 0 if the cable was saved. It's 1 if you gave up, the editor failed or someone
  else changed the cable, and 2 for a wrong setting or a file that can't be read or written.

[NOTES.md](NOTES.md) has the finer rules.

## What's proved
Of the text that's saved:
- It's your last edit, checked under the office that was loaded, with a banner above and below. All
  that's left out of it is error lines, a byte order mark, blank lines at either end, and banners
  that say the same as the saved one.
- Every paragraph begins with a valid marking. A paragraph starts after a blank line, at any line
  that begins with a valid marking, and at any that was taken for a mistyped one.
- The banner's level is the highest of the paragraphs', and its caveats are exactly the union of
  those written in their markings, by their full names, in the office's order.
- No paragraph is marked below a term that was found in it.
- No line has an error line's opening or closing mark.

Of a run:
- Removing the error lines from a reopened draft gives back exactly your last edit. That edit is
  what the editor saved, read as UTF-8, less a byte order mark and any line in the form of an error.
- Nothing is written but the cable, the editor's file and the backup. The backup is a new file that
  the run made, and it overwrites and removes no other.
- Each changed text is written to the backup before it's checked, unless that write fails. The backup
  is only removed once the cable is saved. If the write failed, the text is sent to be printed before
  the draft reopens.
- The save is told to go ahead only if the cable is as it was before the editor first opened.

The proofs say what holds if a cable is saved, and not that one ever is. They trust Stet's libraries
to run the editor, read JSON, handle Unicode and write files.

## What's only tested
- Finding the terms, and reading the office's file.
- Telling a mistyped or unknown marking from ordinary text, and a blank line from one with text.
- Noticing a marking in mid-line, a caveat outside its marking, a banner in the wrong place, a control
  character, or a character that was lost.
- That a correct draft passes, and that each error is in the right place.
- That the editor first shows the file that you named, and that the cable and the backup are saved
  under their names.
- That your text survives a failed editor, a kill, a power cut, a failing disk or a second officer's
  save, within the limits that NOTES.md gives.

## What's checked as it runs
A caveat's name has only capitals, digits, hyphens, commas and inner spaces. An office's file with
any other is refused, and the proofs about the banner rely on that.
