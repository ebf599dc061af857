# Sideline Photo Filing

`sideline` sends a photographer's best pictures to a picture desk over a weak connection. Corrections and withdrawals go first, then one preview for each play, then alternatives, and then full sizes, unless you rush one. Uploads resume where they broke off, and it's safe to stop the command at any moment.

## Trying it
Build it with `stet release -o out/sideline`. Then start the stand-in desk, which prints what editors see, with `python3 demo/desk.py 8080`, and in another terminal:

    mkdir match
    cp test/pictures/baseline.jpg match/IMG_0412.JPG
    printf 'side,number,name,team\nh,9,Ada Okafor,Rovers\na,1,Mei Tan,United\n' > match/roster.csv
    echo 'IMG_0412.jpg 5 #h9 scores past #a1' >> match/ratings.txt

    export DESK_URL=http://127.0.0.1:8080
    out/sideline send match --once
    echo 'IMG_0412.jpg 5 #h9 heads past #a1' >> match/ratings.txt
    out/sideline send match --once
    out/sideline status match

The last command prints:

    Play  Picture       Editors have  Notices  To send  Their caption
    1     IMG_0412.JPG  full size     1        -        Ada Okafor (Rovers #9) heads past Mei Tan (United #1)

    Editors have a picture of 1 of 1 play.

At a match, leave out `--once`, and `send` keeps watching the folder. Set `DESK_TOKEN` if the desk needs a bearer token. [DESK.md](DESK.md) says what a desk has to do.

## Rating in the camera, captioning in a browser
With `--xmp`, `send` also takes picks from the XMP of every JPEG in the folder, so there's nothing to retype, and no need for ratings.txt:

    out/sideline send match --xmp

- **To send a picture,** give it 3 stars or more, and a caption (the description) such as `#h9 scores past #a1`.
- **To correct it,** change the caption. That's one notice, and nothing is uploaded again.
- **To take it back for good,** reject it, or a copy of it. If the desk hasn't been asked to publish it yet, a reject only keeps it from going, even if a line picks it, and you can change your mind.
- **To overrule the XMP,** write a line. For a.jpg, the stars and the caption each come from the first of ratings.txt, a.jpg.xmp, a.xmp and the file itself that has them.

Only a rating of -1 is a reject. A browser's reject flag, such as `xmpDM:pick`, isn't one. If an earlier place gives a picked or sent picture stars and a later one gives it -1, the command doesn't guess which is newer. It holds the picture and reports both places until you make them agree, whatever its line says.

A file with no stars is passed over. XMP that can't be understood is reported, and holds back its picture until you mend it or, if it has no -1, write a line with stars and a caption. A sent picture keeps its last stars and caption if its XMP or its file goes.

With or without `--xmp`, two files are the same picture if they differ only in their XMP, IPTC and Exif blocks, and have the same time taken, or both have none. So a retagged copy isn't sent again, and withdrawing it withdraws the picture.

## When an editor phones for a picture
Add a `rush` line, in any capitals, above or below the picture's rating:

    echo 'IMG_0412.jpg rush' >> match/ratings.txt

Whatever editors still lack of it jumps the queue, its preview and then its full size, whatever its stars. An upload that it interrupts resumes later. Once `send` has seen the line, `status` shows:

    Play  Picture       Editors have  Notices  To send           Their caption
    1     IMG_0398.JPG  preview       0        full size         The opening goal
    2     IMG_0412.JPG  preview       0        full size (rush)  The red card

- **Corrections and withdrawals still go first, and so does one preview for each play.** A rushed picture can be the first of those previews. But as a second picture of its play it waits for other plays' first previews, and as an alternative or a full size it waits until every play has a preview.
- Several rushed pictures go one after another, in the order of their first `rush` lines.
- The line leaves the picture's stars and caption alone, whether they come from a line or from XMP. Deleting it ends the rush, and it can stay once editors have the full size.
- A rush doesn't pick a picture, or lift a hold. If the picture isn't picked, or is held, rejected or withdrawn, the rush is reported and sends nothing.
- `a.jpg 5 rush` is a caption, and `a.jpg rush now` can't be understood, so it holds the picture back.

## The folder
- **Pictures** are JPEG files. One that was taken within 10 s (`--gap`) of a picture that's already picked joins its play. The command makes the previews, usually 720 to 1,400 pixels on their long side.
- **ratings.txt** has lines of `FILE STARS CAPTION`. A picture is sent if it has at least 3 stars out of 5 (`--min-stars`). To correct a caption, edit its line or add a later one. To take a picture back for good, write `FILE withdraw`, and to hurry one, `FILE rush`. Give each withdrawal its own line: `a.jpg withdraw b.jpg` and `b withdraw` are reported, and only hold b.jpg back.
- **roster.csv** names the players. In a caption, `#h9` is side h's number 9, and `#9` will do if only one row has that number, counting `09`, `#9` and `9 (c)`. Write `##` for a plain # before a number.
- **.sideline/** is the command's record of what it has sent. Keep it for as long as you may need to correct a picture.

`send --once` exits with 0 if it has nothing left to send or to report, 1 if a picture, its XMP, a line, a roster row or (without `--xmp`) a missing ratings.txt needs attention, and 3 if the desk stayed out of reach or kept failing on a picture. It sends what it can in any case. Both commands exit with 2 for a bad option or setting, or trouble with the folder.

`status` needs no connection, and shows things as `send` last saw them. "Unconfirmed" beside a picture, or "+1?" beside its notices, means that a call got no answer or was refused, so editors may or may not have it. Captions are in the desk's wording. Play 0 holds pictures that were withdrawn without being picked in this record, unless the desk has said that it never published them.

## Known faults
- After a lost record, if a picture goes out again with a new Exif orientation and you withdraw it, editors keep the first one, even if you put the original file back.
- A withdrawal that runs straight into the next line, as in `a.jpg withdrawb.jpg rush`, is reported and only holds its picture, so editors keep it.
- If a piece of an upload is damaged on its way, the picture is reported as refused, so full sizes can pass its first preview until it's tried again.
- After a lost record, `status` can count a picture that's still to be withdrawn as a covered play, and so say that every play is covered when none is.
- A shirt whose side has a letter outside ASCII, such as `#Ö9`, goes out as you typed it, with no name and no report.
- In a record from before `--xmp`, a sent picture whose file was edited can be taken for that edit for good, so a retagged copy of the original is published again or fails to withdraw it, and withdrawing a copy of the edit withdraws it too.
- A no-break space before the word hides it in `a.jpg 5 withdraw wrong player`, so the picture is published with that caption.
- After a lost record, if you pick a picture that you withdrew before it was published, it can never go, but `send --once` exits with 0 and `status` shows no problem.
- If a run sees a waiting picture's file half written while you retag it, the picture can lose its play and its place in the queue.

## Limits
**Withdrawals.**
- Withdrawing or rejecting an edited a.jpg also withdraws that edit's copy under another name.
- A `withdraw` line waits for as long as ratings.txt keeps changing.

**Pictures.**
- A preview has no color profile, even if its picture has one.
- The command uploads from copies in .sideline/outbox. A copy that's lost from there isn't made again once its picture has been sent, so the full size may never go.

**XMP.**
- A reject that has stood for 3 s while `send` is watching counts, even during an outage, so you can then delete its files. A briefer reject, or one that no run sees, can be missed. Saving its file again starts the 3 s again.
- A line hides later XMP changes to whatever it gives, except a reject. To go back to the picture's own stars and caption, delete its lines.
- Emptying a sidecar's caption sends the file's older one, if it has one, as a correction.
- A Mac's `._a.xmp`, beside its `._a.jpg`, is reported as bad XMP, so `send --once --xmp` exits with 1 although everything went.
- The full size is the file as it stood when the desk was first asked to publish it, so it keeps its old embedded caption. Editors get the new one only as a notice.
- Use `--xmp` on every run for a folder. Without it, a reject isn't seen, a sent picture with no line is held, and a line with no caption gives an empty one.
- A browser that rewrites any other part of a file, such as its color profile or the index of its previews, makes a new edit. XMP's extended blocks aren't read for stars or captions.
- In a record from before `--xmp`, a picture is recognized once a run has seen its file as it was sent, or with the same name and time. Until then a retagged copy looks new, so run `send` before you retag, edit or rename.

**A name used twice.** The command notices only once it has seen the new file whole, and a picked picture had the name. So:
- A caption goes to the sent picture if it's written before the new file arrives, or if that file is renamed before the command has seen it whole.
- A sidecar's reject withdraws the sent picture in those cases too.
- If the old picture hadn't been sent, the new one goes out with the old line's caption.
- `withdraw` takes both pictures if it's written while the new one has the name. It also takes the new one if this record never picked the old one, or either has no time.

**A lost record.** The desk knows a picture only by its file's exact contents, and has no call that lists what it holds. Without .sideline:
- `withdraw` still works if the file is as it was sent. If the file is missing, that's reported. If it's been edited, the run prints "this version of the file was never published" and exits with 0, but editors keep the picture, so put the original back and run again. An edited file that's still rated goes out as a new picture.
- A retagged file looks new, so it's published again if it's still picked, and `withdraw` treats it as an edited one. A reject takes nothing back, and says nothing.
- Corrections catch up with the desk's notices only as far as the first wording that matches your line. So if you've gone back to a caption that editors once had, they keep a later one, and `status` shows yours, with no warning. Reword it to be sure.
- Two equal notices in a row are taken for the desk changing your caption, and reported. Reword it to go on. A desk that changes it differently every time is taken for old notices, and isn't stopped if it already had the picture's preview.
- Plays are numbered afresh, and a withdrawal whose line has gone is forgotten.

**A changed DESK_URL.** A folder's record is for one desk, and doesn't notice a change. Nothing is sent again. Later notices go to the new desk, which hasn't got those pictures, and the old desk's editors keep what they have. To file with a second desk, use a copy of the folder without .sideline.

## What's proved, and what's only tested
The proofs begin with the ratings, XMP, roster and files as the command has read them, and end with the calls that it makes and the record that it saves. That you're told of a problem is only tested.

Here a picture is *listed* once it's in the record, and *sent* once the desk has been asked to publish it. A *copy* is the same picture under another name, however it's tagged. Telling from their bytes that two files are the same picture is only tested.

**Rejects and XMP**

A reject counts only if it's in the first of a.jpg.xmp, a.xmp and the file itself that has stars, and can be understood. Working that out, noticing any other -1, and finding the rejected copies in the folder, are only tested.
- A picture isn't sent while it or a whole copy of it has a -1 in any place, whether or not that counts as a reject.
- Rejecting a sent picture or its copy withdraws it, unless the reject is in doubt: the line can't be understood, the XMP is still being saved, the file is unusable, or another picture has or had the name. Remembering that another had the name is only tested.
- Such a reject also covers the picture's name, its copies, and any edit that's under its name. Rejects withdraw nothing else.
- A reject that's seen during a call or between tries withdraws just the same pictures, and changes nothing that the desk has confirmed. That the command keeps watching then, and sees a reject within 3 s, is only tested.
- XMP never makes or hides a `withdraw` line, or hides a line that can't be understood.
- When XMP isn't read, the lines are used as they are. That `--xmp` decides this is only tested.

**Picks and withdrawals**

From here on, a line includes the stars and caption that XMP gives. Turning XMP into lines, and keeping a sent picture's last stars and caption, are only tested.
- Every withdrawal is recorded by name and, if its file can be read, by contents. It stays owed until the desk has canceled the picture or confirmed the notice.
- The desk is asked about each withdrawn version of a file, unless this record sent another version and found it new to the desk. That finding is only tested, and can be wrong after a lost record.
- A `withdraw` line covers the picture with its name, and its copies. It spares a picture from another time that gets the name after a listed one was withdrawn. Lines withdraw nothing else.
- A withdrawn picture doesn't come back under its name or as a copy. If it was withdrawn by contents, saving a picked copy again doesn't get it sent.
- A pick is listed if it has enough stars, a whole file and shirts that can be named, unless it's withdrawn or its name has already been sent. But a copy of a listed picture is never added. Recognizing an earlier build's pictures is only tested.
- A listed picture has its line's stars and caption, unless it's withdrawn or on hold. It's on hold just when it or a copy has a -1, its line is missing or unclear, its XMP holds it back, a shirt can't be named, or:
  - before it's sent, its file is missing or unusable or it has too few stars
  - after that, another picture has its file's name, or its caption is new to editors and in doubt. A caption is in doubt while the file is unusable, or if the line had it while another picture had the name.
- A listed picture is rushed just while its name has a `rush` line, and recording that changes nothing else. That the line leaves other lines and XMP alone, and that editors end up with the same pictures and captions, are only tested.
- Each shirt in a caption becomes the one roster row that matches it, and the caption is refused if there's none or more than one, the row has no name, or it's a bare number that two rows have. Telling that `09` and `9 (c)` are one number is only tested. Only ASCII letters and digits after a # are taken for a shirt.
- A picture joins a play only if it's within the gap of one of its pictures, and otherwise starts a new one. That it joins the nearest is only tested.

**What goes next**

These rules leave out pictures that are on hold or *set aside*, as one is when the desk refuses it. A picture *rests* for a few seconds after repeated 5xx answers, or while its XMP is being saved. Others may pass it then, but the first two rules still count it as waiting.
- No alternative or full size goes while a play that has a picture to send has none published.
- No second picture of a play goes while another play's first preview is waiting. But once two pictures of a play have started, both count as second pictures, unless one was marked as the first. Marking is only tested.
- Nothing is uploaded while a correction or a withdrawal is owed.
- Among pictures that need the same thing, one that's under way goes first, then more stars, and then the one that was listed first. So a picture never starts ahead of a better one that's waiting in its play. Only a rushed picture's upload is exempt.
- Only an earlier rush is uploaded ahead of a rushed picture, unless the first two rules keep it back. Even then, the only other uploads are previews of plays that editors have nothing of.
- There's a next step whenever anything is owed that needn't wait for a resting picture. It's chosen after a fresh look at the folder, and makes at most one call. That the command keeps taking steps until the work is done is only tested.
- A picture is set aside only after a step of its own has failed, and not because of an outage or a 5xx. That lasts for at most a minute, or the rest of a `--once` run, and ends if you ask for something else. Reading the clock is only tested.
- A 5xx counts only against the picture whose call got it. Counting to three, and how long a picture rests, are only tested.

**Calls and the record**
- No picture is listed twice. The desk is never asked to publish one that's recorded as published or withdrawn, and neither fact is ever forgotten.
- A sent picture keeps its play, its file name and the version of its file, and a delivered full size stays delivered.
- A notice has the latest caption or the withdrawal, and the number after the last confirmed one. Confirmed notices keep their numbers, and none follows a withdrawal.
- A caption is given up only after the desk has confirmed two notices with other words. That corrections do stop then, and that a lost record's notices aren't mistaken for this, is only tested.
- A publication, a cancellation, a notice or a full size is recorded as confirmed only when the desk has just said so of that picture. A change to the record counts only once it's been saved.
- A picture's row in the status list has what's recorded as confirmed: what editors have, the count of notices, and the caption that those notices leave them with. The words for what they have, what's to send, the list's layout and its count of plays are only tested.

**Checked as it runs:** each step in a picture's record, so that one can't skip from waiting to published, and the record's own rules when it's read from the disk.

**Only tested**
- Which pictures a mistaken line holds back.
- Reading the folder, ratings.txt, roster.csv, XMP, camera times and JPEG files, making previews, and resuming uploads and keeping up their speed.
- Waiting for a sidecar to settle without slowing other pictures, and that a new pick among 3,000 unrated 10 MB pictures reaches a fast desk within 5 s.
- Writing calls and reading their answers, which includes telling a refusal from a 5xx or a bad connection, and how often a failing desk is called.
- That the saved record survives a kill or a power cut, and that two runs keep out of each other's way.
- The outcome at the desk, which depends on its following DESK.md.

The tests run whole matches against a fake desk, with lost and late calls, 5xx answers for some pictures, changed captions, lost records, kills, power cuts, a failing disk and two runs at once. In the drawn matches, the photographer also rates, rushes, withdraws, edits, renames and deletes pictures and changes the roster. Each call there is judged by the folder as it then stood, and the status list is compared with the desk after each power cut and at the end. Other drawn matches retag, copy and reject two pictures under three names, and clear out rejects during outages.
