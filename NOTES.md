# Notes

## Open questions
- **After a lost record, is a notice that comes back in other words an old one, or the desk's change?** The answer doesn't say. If the desk lacked the picture's preview, there are no old ones, and any two changes stop the corrections. Otherwise it takes the same answer twice in a row. Only an answer that says whether its notice is new would close these cases:
  - Two equal old notices are reported as the desk's change, and the caption has to be reworded to go. So are any two old notices, if the record was restored from an older copy or the desk has dropped the preview.
  - A desk that words a caption differently every time still gets corrections without end, for a picture whose preview it already had.
- **May a play's next picture pass its failing first preview?** It does, unless another play's first preview is waiting. Once it's published, the failing one is an alternative, and holds nothing back.

## Rules that must always hold
1. A picture is published once, however often the connection or the laptop fails.
2. A picture's corrections are numbered 1, 2, 3 and so on without gaps, and its withdrawal is the last.
3. A picture that I withdraw before it's published never appears. Any picture that I withdraw is kept or taken back from editors, or else I'm told.
4. No second picture of a play starts while another play's first preview is waiting, however the desk fails with 5xx, and every play has a preview before any alternative or full size is sent.
5. With a desk that follows DESK.md, once the connection is back, editors get my latest caption or my withdrawal.
6. A caption never names a player by guesswork.
7. The status list never says that editors have something that the desk hasn't confirmed.

## Other rules
- The desk's protocol is DESK.md, so another desk needs an adapter. Ratings come only from ratings.txt, and not from XMP.
- A withdrawal can't be undone. A rating below a `withdraw` line for the same name is reported until it's deleted.
- Once the call to publish has left, the desk decides. If the cancellation gets there first, the picture never appears. Otherwise it's withdrawn by a notice.
- Every withdrawn picture whose contents are known is put to the desk until it answers. One that this record never offered goes after other withdrawals, and before corrections. If an earlier build recorded it and its line or file has gone, it's named by its SHA-256.
- A first preview isn't waiting if its caption has a shirt that can't be named, its file is incomplete or the desk refuses it. That's reported, and it doesn't hold up other pictures.
- Every play with a picture that has enough stars is a key play. More stars go first, and then the picture that was picked earlier, but a preview that's under way is finished first.
- If a play's picture is withdrawn, its next best goes after other plays' first previews, and before any alternative.
- A picture joins the play of the picked picture that's nearest in time. Plays are numbered as they're found, and never merged. A picture with no Exif time is a play of its own, and two cameras' clocks aren't reconciled.
- File names in ratings.txt ignore ASCII capitals, and end in .jpg or .jpeg. Subfolders, and links that leave the folder, aren't read.
- A caption may be empty. A later line with no caption keeps the earlier one, even past a line that can't be understood.
- A change to ratings.txt or roster.csv counts once it has stood for half a second. A change to the roster corrects the captions that it affects.
- A line that names no picture is reported and skipped. One that names a picture but can't be understood holds that picture back, including its corrections and full size. If either kind has the word withdraw, it holds back each picture above whose name is anywhere in it.
- A caption can't be understood if its first word is "withdraw", in any capitals and whatever punctuation follows, or if it's just "withdrawn".
- A roster row with a number and no name is reported, even if no caption uses it. Its shirt can't be named, and still counts when `#9` could be either side's.
- A line with a second file name and then stars or `withdraw` is reported as two lines run together, and holds back both pictures. A withdrawal at its start still counts.
- Until the desk is asked to publish a picture, it follows its file and its line, so it can be edited, renamed, deleted or marked down. If it had started, an edit or a new name begins it afresh. Otherwise it stays on hold, and the next picture of its play counts as a second one.
- After that, only `withdraw` takes it back. Deleting its line puts it on hold, and editing or deleting its file changes nothing. If the file comes to have another time, or other contents and no time, or a second file has its name in other capitals, the picture is held, since the name has been used again.
- A caption that stood while the name was used again stays held once the new file has gone, until it's reworded or is the one that editors have. A new caption also waits while the sent picture's file is incomplete or can't be read.
- The command can tell that a name is used twice only once it has seen the new file whole, and a picked picture had the name. README.md gives the limits.
- A picture from another time that gets a withdrawn picture's name is reported, and can be sent under another name.
- A copy of a picture under another name isn't sent, and withdrawing the copy withdraws the picture, even if its own file is then saved again. A picked file that has the same contents as a withdrawn file can't be sent under its name any more. To send a new edit, save it under a new name.
- Withdrawing a copy that can't be read is reported, and reaches the picture only once it can be.
- Several caption changes during an outage make one correction. A correction that got no answer is settled even if the caption is changed back, which may give editors a notice that changes nothing.
- A picture that the desk refuses is tried again after a minute, or as soon as its line changes. `--once` doesn't retry it. Marking it down doesn't stop it, and only `withdraw` does.
- When the desk is out of reach, the command tries again every 1 to 5 s. `--once` gives up after nine failures in a row.
- A picture stalls at its third 5xx without getting further, which means more bytes at the desk than before, or a confirmed write. It's reported, and other pictures pass it, though a first preview still counts as waiting. The count starts again in each run, and when its line changes. A stalled correction also delays its own picture's full size.
- Stalled pictures are tried in turn about every 5 s, unless more urgent work is waiting. While every call fails, they share an outage's one call in 5 s.
- `--once` ends when only stalled pictures and what waits for them are left. If the last two calls both failed, it first uses up its nine tries. If the eighth got a 5xx and other work is left, the ninth asks about an empty upload, and the run goes on if that's answered.
- A wording that the desk has changed in two corrections isn't sent again until another has been. It's reported while it's the picture's caption, and the full size still goes.
- A picture that can't be made smaller is its own preview, and so is a progressive JPEG under 2,880 pixels. A larger progressive one gets a preview of one eighth of its size.
- Only one `send` runs in a folder at a time. A folder's record is for one desk, so changing DESK_URL doesn't send anything again.
