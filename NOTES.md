# Notes

## Open questions
SPEC.md is a brief, so these were decided without the owner.

- **Which picture desk?** SPEC.md names no protocol, so the command has a small one of its own, in DESK.md. A real desk needs an adapter, and has to let the first write win.
- **Where do ratings come from?** From one text file in the folder, and not from XMP inside the pictures.
- **Can a withdrawal be undone?** No, since "never appears" would otherwise depend on a line staying in a file.
- **What if a withdrawal crosses a publication?** Once the call to publish has left, the desk decides. If the cancellation gets there first, the picture never appears. Otherwise it's withdrawn by a notice.
- **Is a first preview "waiting" when it can't be sent?** No. If its caption has an unknown shirt number, its file is incomplete or the desk refuses it, that's reported, and it doesn't hold up other pictures.
- **Whose line is it when a camera uses a name twice?** The command can tell only once it has seen the new file whole, and a listed picture had the name. Only naming pictures by more than their files would close these cases:
  - A caption goes to the sent picture if it's written before the new file arrives, or if that file is renamed before the command has seen it whole.
  - If the old picture hadn't been sent, the new one goes out with the old line's caption.
  - `withdraw` takes both pictures if it's written while the new one has the name. It also takes the new one if the old one was never listed, or either has no time.
- **Should one picture's failing call stop the rest?** It does, since a 5xx or a lost connection is taken for an outage. Trying others meanwhile would get them out, but could break rule 4 in a real outage.
- **What if the desk tidies captions?** DESK.md rules that out. With such a desk, the command sends correction after correction without end. Accepting the desk's wording would hide a caption that it had cut short.
- **Should marking down a refused picture stop it?** It doesn't, since an earlier call may have published it. It's tried again, and only `withdraw` stops it.
- **Should the command recover from a lost .sideline?** It doesn't, since the desk has no call that lists its notices. A withdrawal of an earlier picture then does nothing, and `status` can show an old caption, both without warning.
- **Should these slips be reported?** None is. A folder with no ratings.txt counts as all sent. `a.jpg 5 withdraw it` is a caption. A rating after a picture's `withdraw` line is ignored. A roster row with no name gives a caption with none.

## Rules that must always hold
1. A picture is published once, however often the connection or the laptop fails.
2. A picture's corrections are numbered 1, 2, 3 and so on without gaps, and its withdrawal is the last.
3. A picture that I withdraw before it's published never appears.
4. No second picture of a play starts while another play's first preview is waiting, and every play has a preview before any alternative or full size is sent.
5. Once the connection is back, editors get my latest caption or my withdrawal.
6. A caption never names a player by guesswork.
7. The status list never says that editors have something that the desk hasn't confirmed.

## Other rules
- Every play with a picture that has enough stars is a key play. More stars go first, and then the picture that was picked earlier, but a preview that's under way is finished first.
- If a play's picture is withdrawn, its next best goes after other plays' first previews, and before any alternative.
- A picture joins the play of the picked picture that's nearest in time. Plays are numbered as they're found, and never merged. A picture with no Exif time is a play of its own, and two cameras' clocks aren't reconciled.
- File names in ratings.txt ignore ASCII capitals, and end in .jpg or .jpeg. Subfolders, and links that leave the folder, aren't read.
- A caption may be empty. A later line with no caption keeps the earlier one, even past a line that can't be understood.
- A change to ratings.txt or roster.csv counts once it has stood for half a second. A change to the roster corrects the captions that it affects.
- A line that names no picture is reported and skipped. One that names a picture but can't be understood holds that picture back, including its corrections and full size. If either kind has the word withdraw, it holds back each picture above whose name is anywhere in it.
- A line with a second file name and then stars or `withdraw` is reported as two lines run together, and holds back both pictures. A withdrawal at its start still counts.
- Until the desk is asked to publish a picture, it follows its file and its line, so it can be edited, renamed, deleted or marked down. If it had started, an edit or a new name begins it afresh. Otherwise it stays on hold, and the next picture of its play counts as a second one.
- After that, only `withdraw` takes it back. Deleting its line puts it on hold, and editing or deleting its file changes nothing. If the file comes to have another time, or other contents and no time, or a second file has its name in other capitals, the picture is held, since the name has been used again.
- A caption that stood while the name was used again stays held once the new file has gone, until it's reworded or is the one that editors have. A new caption also waits while the sent picture's file is incomplete or can't be read.
- A picture from another time that gets a withdrawn picture's name is reported, and can be sent under another name.
- A copy of a picture under another name isn't sent, and withdrawing the copy withdraws the picture, even if its own file is then saved again. A picked file that has the same contents as a withdrawn file can't be sent under its name any more. To send a new edit, save it under a new name.
- Withdrawing a copy that can't be read is reported, and reaches the picture only once it can be.
- Several caption changes during an outage make one correction. A correction that got no answer is settled even if the caption is changed back, which may give editors a notice that changes nothing.
- A picture that the desk refuses is tried again after a minute, or as soon as its line changes. `--once` doesn't retry it.
- When the desk is out of reach, the command tries again every 1 to 5 s. `--once` gives up after nine failures in a row.
- A picture that can't be made smaller is its own preview, and so is a progressive JPEG under 2,880 pixels. A larger progressive one gets a preview of one eighth of its size.
- Only one `send` runs in a folder at a time. A folder's record is for one desk, so changing DESK_URL doesn't send anything again.
