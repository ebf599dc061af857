# Reviews

## 2027-01-07, at ebd8dd0
I read the code and ran the built command against demo/desk.py, with dropped calls, 5xx answers, a damaged piece and a sign-in page's answers. I tried lines that run together, rushes, rejects in each place, renames, copies, a lost record, links, odd file names and camera times, and a 150 MB file. The previews of 32 JPEGs of different kinds, up to 45 megapixels, all matched their pictures in another decoder. 300 picks took 6 s, and 1,000 took 60 s. I didn't try power cuts, two runs at once or an earlier build's record.

Each run below is `send --once` unless it says otherwise.

### Bugs, worst first
1. **After a lost record, a withdrawal can leave the picture with editors, though the original is put back.**
   - Input: send a 2,000-pixel a.jpg with `a.jpg 5 x`. Delete .sideline, change only the file's Exif orientation from 1 to 6, and run, which publishes it again, as README.md warns. Add `a.jpg withdraw`, and run. Put the original file back, and run.
   - Right: the first publication is withdrawn too. README.md says that editors keep it "until you put the original back", and rule 3 says that it's taken back or I'm told. That works if only the XMP was changed.
   - Seen: the last run prints nothing, and exits with 0. `status` has one row, "withdrawal", and says that editors have 0 of 1 play. The first publication is still live.
2. **A withdrawal doesn't count if the next line runs on from it.**
   - Input: send a.jpg and b.jpg. Add `a.jpg withdraw` with no line break, and then `b.jpg rush`, which makes `a.jpg withdrawb.jpg rush`.
   - Right: a.jpg is withdrawn, and the line is reported. Of such a line, NOTES.md says "A withdrawal at its start still counts."
   - Seen: the line is reported (exit 1), but a.jpg is only put on hold, and editors keep it.
3. **A second picture passes another play's first preview while that preview's XMP is being saved.**
   - Input, with `--xmp`: a.jpg, b.jpg, c.jpg and d.jpg were taken at 0, 2, 60 and 62 s. Send c.jpg, and withdraw it. Cut the connection, give a.jpg, b.jpg and d.jpg 5, 4 and 3 stars in sidecars, add `d.jpg rush`, and start a watching `send`. After 2 s, save a.xmp unchanged every 0.2 s for 10 s. Bring the connection back 7 s later.
   - Right: a.jpg goes before d.jpg, by rule 4. It does if a.xmp isn't saved again.
   - Seen: editors get d.jpg, the second picture of its play, and then a.jpg.
4. **One damaged piece is taken for a refusal, and lets a full size pass a first preview.**
   - Input: a.jpg (0 s, 5 stars) and b.jpg (60 s, 4 stars). One byte of a.jpg's preview changes on its way, once, so the desk starts again from 0, as DESK.md says, and answers 200 with `{"received": 0}`.
   - Right: the preview is sent again, before any full size (rule 4). By DESK.md, only a 4xx refuses a picture.
   - Seen: "a.jpg: the desk refused it: it didn't keep the upload". Editors get b.jpg's preview and full size, and nothing of a.jpg until the next run. The exit is 1.
5. **`status` can say that every play is covered when none is.**
   - Input: send a.jpg (0 s), delete .sideline, and add `a.jpg withdraw` and `b.jpg 5 y` (60 s). The connection drops once the cancellation has been answered.
   - Right: "Editors have a picture of 0 of 1 play", since the only play is b.jpg's, and its row says "nothing" (rule 7).
   - Seen: "Editors have a picture of 1 of 1 play."
6. **A shirt goes out unnamed if its side has a letter outside ASCII.**
   - Input: the roster row `Ö,9,Ada,Örebro`, and `a.jpg 5 #Ö9 scores`.
   - Right: "Ada (Örebro #9) scores", or else a report. README.md puts no limit on a side's letters.
   - Seen: editors get "#Ö9 scores", and the exit is 0.

### For the owner to decide
These look deliberate, but could hurt. I saw each one.

Editors get or keep a picture that you meant to stop, and the exit is 0:
- **A reject is hidden by stars in an earlier place.** With 5 stars in a.xmp, a reject in a.jpg itself neither stops the picture nor takes it back. A 0 in a.jpg.xmp hides a reject in a.xmp too. Should that be reported?
- **A reject in XMP that can't be understood is ignored if a line has stars and a caption.** With `a.jpg 5 x`, and a sidecar that has -1 and a bare `&`, the picture is published, or stays published.
- **`a.jpg withdraw b.jpg` withdraws only a.jpg,** and publishes b.jpg if it's picked.
- **A sent picture that's edited and renamed can't be rejected under its new name,** though it has the same time taken.
- **After a lost record, withdrawing a retagged file takes nothing back.** README.md warns of this.

Others:
- **A file that's cut short after the end of its main picture counts as whole.** Many cameras put a second image there. Editors get the short file as the full size, and nothing changes when the copy finishes. Withdrawing a copy of the whole file then takes nothing back, and exits with 0.
- **Mending a sent picture's camera time makes it a new picture.** The command says to rename it, and doing so publishes it twice.
- **A picture can block its own copy.** During an outage, a.jpg is started. If you then copy it to goal.jpg, pick that and write `a.jpg 0`, neither goes. It's reported only as "the same picture as a.jpg".
- **A rushed full size waits as long as the desk fails on another play's first preview.** This is the first open question in NOTES.md.
- **After a lost record, going back to an earlier caption sends no correction,** and `status` shows a caption that editors no longer have. README.md warns of this, and of the next.
- **A caption that's written before a new file takes a sent one's name goes to the sent picture.**
- **A Mac's `._a.jpg` and `._a.xmp` are reported as bad XMP,** so `--xmp` exits with 1 although everything went.
