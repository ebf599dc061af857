# Reviews

## 2027-01-07, at ebd8dd0
I read the code and ran the built command against demo/desk.py, with dropped calls, 5xx answers, a damaged piece and a sign-in page's answers. I tried lines that run together, rushes, rejects in each place, renames, copies, a lost record, links, odd file names and camera times, and a 150 MB file. The previews of 32 JPEGs of different kinds, up to 45 megapixels, all matched their pictures in another decoder. 300 picks took 6 s, and 1,000 took 60 s. I didn't try power cuts, two runs at once or an earlier build's record.

Each run below is `send --once` unless it says otherwise.

### Bugs, worst first
1. **After a lost record, a withdrawal can leave the picture with editors, though the original is put back.**
   - Input: send a 2,000-pixel a.jpg with `a.jpg 5 x`. Delete .sideline, change only the file's Exif orientation from 1 to 6, and run, which publishes it again, as README.md warns. Add `a.jpg withdraw`, and run. Put the original file back, and run.
   - Right: the first publication is withdrawn too. README.md says that editors keep it "until you put the original back", and rule 3 says that it's taken back or I'm told. That works if only the XMP was changed.
   - Seen: the last run prints nothing, and exits with 0. `status` has one row, "withdrawal", and says that editors have 0 of 1 play. The first publication is still live.
2. **A withdrawal doesn't count if the next line runs on from it.**
   - Input: send a.jpg and b.jpg. Add `a.jpg withdraw` with no line break, and then `b.jpg rush`, which makes `a.jpg withdrawb.jpg rush`.
   - Right: a.jpg is withdrawn, and the line is reported. Of such a line, NOTES.md says "A withdrawal at its start still counts."
   - Seen: the line is reported (exit 1), but a.jpg is only put on hold, and editors keep it.
3. **A second picture passes another play's first preview while that preview's XMP is being saved.**
   - Input, with `--xmp`: a.jpg, b.jpg, c.jpg and d.jpg were taken at 0, 2, 60 and 62 s. Send c.jpg, and withdraw it. Cut the connection, give a.jpg, b.jpg and d.jpg 5, 4 and 3 stars in sidecars, add `d.jpg rush`, and start a watching `send`. After 2 s, save a.xmp unchanged every 0.2 s for 10 s. Bring the connection back 7 s later.
   - Right: a.jpg goes before d.jpg, by rule 4. It does if a.xmp isn't saved again.
   - Seen: editors get d.jpg, the second picture of its play, and then a.jpg.
4. **One damaged piece is taken for a refusal, and lets a full size pass a first preview.**
   - Input: a.jpg (0 s, 5 stars) and b.jpg (60 s, 4 stars). One byte of a.jpg's preview changes on its way, once, so the desk starts again from 0, as DESK.md says, and answers 200 with `{"received": 0}`.
   - Right: the preview is sent again, before any full size (rule 4). By DESK.md, only a 4xx refuses a picture.
   - Seen: "a.jpg: the desk refused it: it didn't keep the upload". Editors get b.jpg's preview and full size, and nothing of a.jpg until the next run. The exit is 1.
5. **`status` can say that every play is covered when none is.**
   - Input: send a.jpg (0 s), delete .sideline, and add `a.jpg withdraw` and `b.jpg 5 y` (60 s). The connection drops once the cancellation has been answered.
   - Right: "Editors have a picture of 0 of 1 play", since the only play is b.jpg's, and its row says "nothing" (rule 7).
   - Seen: "Editors have a picture of 1 of 1 play."
6. **A shirt goes out unnamed if its side has a letter outside ASCII.**
   - Input: the roster row `Ö,9,Ada,Örebro`, and `a.jpg 5 #Ö9 scores`.
   - Right: "Ada (Örebro #9) scores", or else a report. README.md puts no limit on a side's letters.
   - Seen: editors get "#Ö9 scores", and the exit is 0.

### For the owner to decide
These look deliberate, but could hurt. I saw each one.

Editors get or keep a picture that you meant to stop, and the exit is 0:
- **A reject is hidden by stars in an earlier place.** With 5 stars in a.xmp, a reject in a.jpg itself neither stops the picture nor takes it back. A 0 in a.jpg.xmp hides a reject in a.xmp too. Should that be reported?
- **A reject in XMP that can't be understood is ignored if a line has stars and a caption.** With `a.jpg 5 x`, and a sidecar that has -1 and a bare `&`, the picture is published, or stays published.
- **`a.jpg withdraw b.jpg` withdraws only a.jpg,** and publishes b.jpg if it's picked.
- **A sent picture that's edited and renamed can't be rejected under its new name,** though it has the same time taken.
- **After a lost record, withdrawing a retagged file takes nothing back.** README.md warns of this.

Others:
- **A file that's cut short after the end of its main picture counts as whole.** Many cameras put a second image there. Editors get the short file as the full size, and nothing changes when the copy finishes. Withdrawing a copy of the whole file then takes nothing back, and exits with 0.
- **Mending a sent picture's camera time makes it a new picture.** The command says to rename it, and doing so publishes it twice.
- **A picture can block its own copy.** During an outage, a.jpg is started. If you then copy it to goal.jpg, pick that and write `a.jpg 0`, neither goes. It's reported only as "the same picture as a.jpg".
- **A rushed full size waits as long as the desk fails on another play's first preview.** This is the first open question in NOTES.md.
- **After a lost record, going back to an earlier caption sends no correction,** and `status` shows a caption that editors no longer have. README.md warns of this, and of the next.
- **A caption that's written before a new file takes a sent one's name goes to the sent picture.**
- **A Mac's `._a.jpg` and `._a.xmp` are reported as bad XMP,** so `--xmp` exits with 1 although everything went.

## 2027-01-07, at 212858d
The code is the same as above, so I looked elsewhere, and the bugs' numbers go on from there. I tried records from three earlier builds, names that differ only in capitals, files that change during a run, 17 odd rosters, rarer forms of XMP, a damaged outbox, a folder replaced while in use, and odd DESK_URLs and tokens. I started two runs at once and killed them, 150 times, with some answers lost, and editors ended up with just the right pictures and captions. 3,000 JPEGs with random damage caused no panic. I didn't try power cuts, a full disk or HTTPS.

Each run below is `send --once` unless it says otherwise. "The old build" is e654569, the last before `--xmp`. An edit changes a file outside its XMP, IPTC and Exif blocks, and keeps its time.

### Bugs, worst first
7. **A reject is ignored in silence if another file has the name in other capitals.**
   - Input, with `--xmp`, on a disk that tells capitals apart: send a.jpg (0 s, 5 stars). Add A.JPG (60 s), with 0 or 2 stars in its own XMP. Save a.jpg with -1, and run.
   - Right: a.jpg is taken back (rule 9), or else it's held and reported, as NOTES.md says of a second file in other capitals. It is held and reported if A.JPG has no XMP.
   - Seen: the run prints nothing, and exits with 0. Editors keep a.jpg, and `status` shows no hold or problem.
8. **In an old record, a picture whose file was edited is taken for that edit for good.**
   - Input: send `a.jpg 5 x` with the old build. Edit a.jpg, and run today's build. Put the original back, and run. Save a retagged copy of the original as b.jpg, add `b.jpg withdraw`, and run.
   - Right: a.jpg is withdrawn. README.md says that such a picture "is recognized once a run has seen its file as it was sent".
   - Seen: "b.jpg: this version of the file was never published", with exit 0, and editors keep a.jpg. With `b.jpg 5 y` instead, the picture is published twice (rule 8).
   - It can also withdraw the wrong picture. With the old build, send a.jpg, edit it, and send a copy of the edit as crop.jpg. Add `crop.jpg withdraw`, and run today's build. Only crop.jpg should be withdrawn, as it is in a new record, but a.jpg is withdrawn too.
9. **A no-break space in the roster makes a caption name the other side's player.**
   - Input: the rows `h,9,Ada,Rovers` and `a,9,Mei,United`, with U+00A0 after Ada's 9, as pasting from a web page can leave. The line is `a.jpg 5 #9 scores`.
   - Right: a report (rule 6). With a plain space there, it's "the roster has more than one #9".
   - Seen: editors get "Mei (United #9) scores", and the exit is 0.
10. **A no-break space hides the word withdraw.**
    - Input: `a.jpg 5 withdraw wrong player`, with U+00A0 between the space and "withdraw".
    - Right: it's held and reported, since the caption's first word is "withdraw" (NOTES.md).
    - Seen: it's published with those words, and the exit is 0.
11. **Saving other pictures' sidecars slows every upload.**
    - Input: a watching `send --xmp` has 20 picks of 5 MB, with their stars in their own XMP, and a local desk. Every 0.3 s, one of 800 other pictures gets a sidecar with 0 stars, as when a browser tags a batch.
    - Right: about the 3 s that they take if the sidecars are there already. Of a changed sidecar, NOTES.md says "Only its own picture waits for that."
    - Seen: they take 106 s.
12. **After a lost record, a pick that can never go counts as sent.**
    - Input: run with `a.jpg 5 x` and `a.jpg withdraw`. Delete .sideline and the second line, and run twice.
    - Right: a.jpg is reported, with exit 1, since README.md says that 0 means "everything went".
    - Seen: the first run prints "stopped before it was published", the second prints nothing, and both exit with 0. In `status`, editors have "nothing", but nothing is to send or needs attention.
13. **Retagging in place can cost a waiting picture its play and its place.**
    - Input: a watching `send --xmp` has listed a.jpg, b.jpg and c.jpg (0, 60 and 120 s, 5 stars each) during an outage. Save b.jpg with a new caption, so that the file is incomplete for a second. Bring the connection back.
    - Right: b.jpg goes second, in play 2. NOTES.md says "Retagging keeps its play and its place."
    - Seen: it goes last, in play 4, and editors get no play 2.

### For the owner to decide
These look deliberate, but could hurt. I saw each one.

Editors get or keep a picture that you meant to stop, and the exit is 0:
- **A reject is missed if you delete the file soon after.** A watching `send` doesn't look at the folder while a call hangs. I rejected a sent picture then, and deleted it 5 s later, and editors kept it.
- **Rejecting a copy that's cut short takes nothing back,** and isn't reported.
- **Renaming a picture without its sidecar lifts that sidecar's reject,** so it goes out on the camera's stars.
- **A reject that's written as a flag isn't seen.** A picture with 5 stars and `xmpDM:pick="-1"` is published. Does your browser always write a rating of -1?
- **Marking down under a mistyped name isn't reported.** With `a.jpg 5 x` and then `./a.jpg 0`, a.jpg is published.
- **`a.jpg 5 withdrawn.` is a caption,** because of its full stop.

You lose a picture for good:
- **Replacing a picture with its edit can withdraw both.** Edit the sent a.jpg, send a copy of it as crop.jpg, and write `a.jpg withdraw`. That withdraws crop.jpg too.
- **An old `withdraw` line cancels the next picture with that name,** with exit 0, if no run saw the first one picked. Renaming it doesn't help. README.md warns of this.
- **A caption without its stars can be a withdrawal,** as in `a.jpg Withdrawn at half time, he limps off`.

Editors get a wrong caption:
- **A roster number such as `09`, `#9` or `9 (c)` isn't reported,** so `#9` names the other side's 9, with exit 0.
- **Emptying a sidecar's caption sends the file's older one as a correction.** The XMP ticket counts an empty caption as none, but NOTES.md says that "emptying a caption doesn't take it away".
- **A sent picture that's renamed can't be corrected under its new name.** It's reported only as "the same picture as a.jpg".
- **Two pictures can share a sidecar.** b.xmp picks and captions both b.jpg and b.jpeg, and a.jpg.xmp does so for a.jpg and a.jpg.jpg.

Others:
- **A withdrawal waits while the folder is busy.** It didn't go during the 21 s in which I added a line to ratings.txt every 0.35 s. With `--xmp` and 5,000 unrated pictures, it took 9 s while those were being deleted one by one.
- **Three 503s in a row can leave a withdrawal out of a `--once` run.** The run printed "the desk is back", sent another picture in full, and exited with 3 without trying the withdrawal again.
- **A 403 page for one picture stops other plays too,** as when a firewall dislikes a caption. DESK.md takes it for a bad connection.
- **A picture that the desk refuses for its name can't go under a new one.**
- **A lost or damaged copy in .sideline/outbox isn't mended.** A published picture's full size then never goes, though its file is unchanged. A preview that's cut short there is published as it is.
- **Pieces grow to 1 MiB, which DESK.md doesn't say.** A desk that refused those over 1 MB with a 413 stopped a 5 MB full size in both runs that I tried.
- **A preview has no color profile,** even if its picture has one, which matters if you shoot in Adobe RGB.
