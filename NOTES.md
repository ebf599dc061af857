# Notes
README.md lists the program's limits, and the known faults where it falls short of these rules.

## Rules that must always hold
1. While the record is kept, a picture is published once, however it's retagged and however often the connection or the laptop fails.
2. A picture's corrections are numbered 1, 2, 3 and so on without gaps, and its withdrawal is the last.
3. A picture that I withdraw or reject is kept or taken back from editors, or else I'm told. One that's withdrawn before it's published never appears, retagging never brings it back while the record is kept, and none is offered while it's rejected. Every -1 that `send --xmp` has read in a picked or sent picture's file or sidecar is obeyed or reported, though a sidecar is read only once it has stood for half a second.
4. No second picture of a play starts while another play's first preview is waiting, and every play has a preview before any alternative or full size is sent. A first preview is still waiting while the desk fails on it with 5xx, while its sidecar is being saved, and while a rush interrupts it.
5. With a desk that follows DESK.md, once the connection is back, editors get my latest caption or my withdrawal.
6. A caption never names a player by guesswork.
7. The status list never says that editors have something that the desk hasn't confirmed.
8. Without `--xmp`, no stars or captions come from XMP.
9. A rush changes only the order, and never passes rule 4. Editors end up with the same pictures and captions.
10. A doubt about what I meant holds a picture, and never withdraws it.

## Other rules

### Files and plays
- File names in ratings.txt ignore ASCII capitals, and end in .jpg or .jpeg. Subfolders, and links that leave the folder, aren't read.
- A change to ratings.txt, roster.csv or a sidecar counts once it has stood for half a second, and so does deleting one.
- A picture joins the play of the picked picture that's nearest in time. Plays are numbered as they're found, and never merged. A picture with no Exif time is a play of its own, and two cameras' clocks aren't reconciled.
- A picture that can't be made smaller is its own preview, and so is a progressive JPEG under 2,880 pixels. A larger progressive one gets a preview of one eighth of its size.
- Until the desk is asked to publish a picture, it follows its file and its line, so it can be edited, renamed, deleted or marked down. Retagging keeps its play and its place, unless a run sees the file half written. If it had started, any other edit or a new name begins it afresh. Otherwise it stays on hold, and the next picture of its play counts as a second one.
- After that, only `withdraw` or a reject takes it back, even if the desk refused it. Deleting its line puts it on hold, unless XMP gives it stars, and editing or deleting its file changes nothing.
- A sent picture is held if its name is used again, which is when its file comes to have another time, or another picture and no time, or a second file has its name in other capitals.
- A caption that stood while the name was used again stays held once the new file has gone, until it's reworded or is the one that editors have. A new caption also waits while the sent picture's file is incomplete or can't be read.
- A picture in an earlier build's record is recognized by a file with its exact contents, or else with its name and time. If that build listed it twice, a twin that wasn't offered is dropped, and withdrawing either withdraws both.
- Only one `send` runs in a folder at a time.

### Lines
- A caption may be empty. A later line with no caption keeps the earlier one, even past a line that can't be understood.
- A line that names no picture is reported and skipped. One that names a picture but can't be understood holds that picture back, including its corrections and full size. If either kind has the word withdraw, it holds back each picture that's picked above it or only by XMP, and whose name is anywhere in it, or is a whole word in it without .jpg or .jpeg. A word is made of letters, digits and `_`.
- A `withdraw` line that goes on to name another JPEG withdraws only its first picture. It's reported, and holds back the others as a mistaken line does. Any other words after `withdraw` are a remark, even the picture's own name. A list before the word, as in `a.jpg, b.jpg withdraw`, is reported, and only holds them back.
- A line with a second file name and then stars, `withdraw` or a final `rush`, like `a.jpg 5 Goalb.jpg rush`, is reported as two lines run together, and holds back both pictures. A withdrawal at its start still counts, if a space follows the word.
- A caption, from a line or from XMP, holds its picture if it begins with the word "withdraw", in any capitals and whatever punctuation follows, or if it's just "withdrawn".

### The roster
- A change to the roster corrects the captions that it affects.
- Every kind of space around a roster cell is ignored, even one with no width.
- A shirt that's only digits is refused as "more than one" if two rows have that number once leading zeros and everything but digits are dropped. 0 and 00 are different shirts. To be named, a shirt still has to be written as its row is, so `#9` and `#h9` don't find `h,09`.
- A roster row with a number and no name is reported, even if no caption uses it. Its shirt can't be named, and still counts when `#9` could be either side's.

### Withdrawals
- A rating below a `withdraw` line for the same name is reported until it's deleted.
- Once the call to publish has left, the desk decides. If the cancellation gets there first, the picture never appears. Otherwise it's withdrawn by a notice.
- Every withdrawn picture whose contents are known is put to the desk until it answers. So is each retagged version under a `withdraw` line, unless this record offered the picture and found it new to the desk. One that this record never offered goes after other withdrawals, and before corrections. If an earlier build recorded it and its line or file has gone, it's named by its SHA-256.
- Withdrawing a copy withdraws the picture even if its own file is then saved again. A picked file that has the same picture as a withdrawn file can't be sent under its name any more, so a new edit needs a new name. Withdrawing a copy that can't be read is reported, and reaches the picture only once it can be.
- A picture from another time that gets a withdrawn picture's name is reported, and can be sent under another name.

### The order
- Every play with a picture that has enough stars is a key play. Apart from rushes, more stars go first, and then the picture that was picked earlier, but a preview that's under way is finished first.
- A first preview isn't waiting if its caption has a shirt that can't be named, its file is incomplete or the desk refuses it. That's reported, and it doesn't hold up other pictures.
- If a play's picture is withdrawn, its next best goes after other plays' first previews, and before any alternative.
- While rule 4 keeps a rush back, plays that have no preview get one in the usual order, rushed pictures first. So a later rush's preview may pass an earlier rush that's waiting. A rush may also interrupt its own play's first preview.
- A rush goes by name, so rushing a copy doesn't rush the picture, and is reported. A rush for a picture that's on hold is reported along with the hold, unless editors have the full size. One for a withdrawn picture is reported even if they had it.
- A `rush` line isn't "its line" or "a line" in the other rules. So it doesn't end the wait after a refusal or a stall, and other pictures pass a rushed one meanwhile.
- `status` shows "correction (rush)" if a rushed picture's full size is behind its own correction. It doesn't mark a picture that's on hold or withdrawn.

### Trouble with the desk
- When the desk is out of reach, the command tries again every 1 to 5 s. `--once` gives up after nine failures in a row.
- Several caption changes during an outage make one correction. A correction that got no answer is settled even if the caption is changed back, which may give editors a notice that changes nothing.
- A picture that the desk refuses is tried again after a minute, or as soon as its line changes. `--once` doesn't retry it.
- A picture stalls at its third 5xx without getting further, which means more bytes at the desk than before, or a confirmed write. It's reported, and other pictures pass it as far as rule 4 allows. The count starts again in each run, and when its line changes. A stalled correction also delays its own picture's full size.
- A play's next picture may pass its failing first preview, unless another play's first preview is waiting. Once it's published, the failing one is an alternative, and holds nothing back.
- Stalled pictures are tried in turn about every 5 s, unless more urgent work is waiting. While every call fails, they share an outage's one call in 5 s.
- `--once` ends when only stalled pictures and what waits for them are left. If the last two calls both failed, it first uses up its nine tries. If the eighth got a 5xx and other work is left, the ninth asks about an empty upload, and the run goes on if that's answered.
- A wording that the desk has changed in two corrections isn't sent again until another has been. It's reported while it's the picture's caption, and the full size still goes.
- After a lost record, a notice that comes back in other words may be an old one. If the desk lacked the picture's preview, there are no old ones, and any two changes stop the corrections. Otherwise it takes the same answer twice in a row. If the record was restored from an older copy, or the desk has dropped the preview, any two old notices are reported as the desk's change.

### With `--xmp`
- A `withdraw` line, or one that can't be understood, outranks all XMP. So a sent picture that's rejected under such a line is held and reported, and the reject counts once the line is mended or deleted.
- While a sidecar settles, only its own picture waits, with its copies if it has a -1, and whatever rule 4 keeps behind it. A -1 that's gone before it has settled is neither obeyed nor reported. A run that's starting or has nothing to send waits the half second once, and `--once` doesn't end meanwhile.
- XMP can't be understood if it isn't well-formed XML in UTF-8, it has a document type or nests over 256 deep, its rating isn't a whole number from -1 to 5, it gives two different ratings or captions, or two sidecars have one name apart from capitals. That holds the picture even if an earlier place has stars and a caption, unless that place is a line. A file or a sidecar that can't be read is reported too, since it may have stars.
- Even a line with stars and a caption doesn't send a picture that may be rejected, because a place can't be read, or the one that can't be understood has a rating of -1 in it or comes before one. That's reported, and withdraws nothing.
- A -1 behind earlier stars is passed over in silence if its picture is neither picked nor sent.
- Rejecting a copy of a picture that hasn't been offered holds the picture, and its pick is reported. A copy's -1 that doesn't count, because of earlier stars, bad XMP or a line that can't be understood, also holds the picture and is reported, even if the copy itself is neither picked nor sent.
- Rejecting an edit that has a sent picture's name and time withdraws that picture. While the file is incomplete, the reject waits, and that's reported.
- A sent picture's reject that's in doubt is reported once it has stood for 3 s while `send` is running, whatever the connection is doing. It holds the picture only while it stands.
- A different picture that takes a sent one's name is passed over if it's neither picked nor rejected, and the sent picture goes on as if its file had gone. If it is either, or a line or a sidecar has the name too, it's reported, and holds the sent one.
- A sidecar's reject that stood while another picture had a sent one's name never withdraws the sent one. It holds it, and is reported, until its sidecars have no -1.
- An empty caption counts as none, so emptying or deleting a sidecar uncovers the caption in a later place. Only if no place has one does a sent picture keep the last that XMP gave it, and likewise for its stars.
