# Sideline Photo Filing

`sideline` is a command for a sports photographer who files from a stadium with a weak connection. You drop pictures into a folder and rate them, and it sends the best ones to a picture desk. It groups pictures that were taken close together into *plays*, so that editors get one small preview of every play before any alternatives or full sizes. If you change a caption or withdraw a picture, editors get a numbered *notice*. Uploads resume where they broke off, and you can stop the command at any moment.

## What you can rely on
These rules are proved. The proofs begin with your folder as the command has read it, and end with the calls that it makes and the record that it keeps there. So they assume that you keep that record, and that the desk follows [DESK.md](DESK.md). See also [what's only tested](#whats-only-tested) and the [known faults](#known-faults).

- **A picture is published once.** The command never asks the desk to publish one that it has recorded as published, and it doesn't send a copy under another name. Telling that two files are the same picture is only tested.
- **A withdrawal is final.** The command never asks the desk to publish a picture that it has recorded as withdrawn. The withdrawal stays on its list of things to send until the desk has confirmed it.
- **A picture that you reject stays back.** With `--xmp`, the desk isn't asked to publish a picture while it, or a copy, has a rating of -1. Rejecting one that's been sent withdraws it, unless the reject is in doubt, as when its file is incomplete or another picture has had its name. Finding the -1s, and working out which are rejects, is only tested.
- **Notices are numbered without gaps.** Each has your latest caption or your withdrawal, and none follows a withdrawal.
- **Every play gets a preview first.** No alternative or full size goes while a play has a picture to send and none published. No second picture of a play goes while another play's first preview is waiting. These two rules leave out a picture that can't go just now, because of a mistake or a reject, a refusal by the desk, or a file that's missing or damaged. If two pictures of a play have both started, which of them counts as the first is only tested.
- **A caption never names a player by guesswork.** A shirt such as `#h9`, in ASCII letters and digits, becomes the one roster row that matches it, or else the caption isn't sent. Telling that `09` and `9 (c)` are the same number is only tested.
- **A picture's row in the status list comes from what the desk has confirmed.** The list's wording and its count of plays are only tested.

## Trying it
From the project's folder, start the stand-in desk, which prints what editors see:

    python3 demo/desk.py 8080

In another terminal, build the command and make a match with one picture. Then send it, correct its caption, and ask what editors have:

    stet build -o tmp/sideline
    mkdir match
    cp test/pictures/baseline.jpg match/IMG_0412.JPG
    printf 'side,number,name,team\nh,9,Ada Okafor,Rovers\na,1,Mei Tan,United\n' > match/roster.csv
    echo 'IMG_0412.jpg 5 #h9 scores past #a1' >> match/ratings.txt

    export DESK_URL=http://127.0.0.1:8080
    tmp/sideline send match --once
    echo 'IMG_0412.jpg 5 #h9 heads past #a1' >> match/ratings.txt
    tmp/sideline send match --once
    tmp/sideline status match

The last command prints:

    Play  Picture       Editors have  Notices  To send  Their caption
    1     IMG_0412.JPG  full size     1        -        Ada Okafor (Rovers #9) heads past Mei Tan (United #1)

    Editors have a picture of 1 of 1 play.

At a match, leave out `--once`, and `send` keeps watching the folder. Set `DESK_TOKEN` if the desk needs a bearer token. [DESK.md](DESK.md) says what a desk has to do, and any other desk needs an adapter. To make a build to ship, run `stet release -o out/sideline`.

## The folder
- **Pictures** are JPEG files. One that was taken within 10 s (`--gap`) of a picture that's already picked joins its play. The command makes the previews, usually 720 to 1,400 pixels on their long side.
- **ratings.txt** has lines of `FILE STARS CAPTION`. A picture is sent if it has at least 3 stars out of 5 (`--min-stars`). To correct a caption, edit its line or add a later one. To take a picture back for good, write `FILE withdraw`, and to hurry one, `FILE rush`. Give each withdrawal its own line: `a.jpg withdraw b.jpg` and `b withdraw` are reported, and only hold b.jpg back.
- **roster.csv** names the players. In a caption, `#h9` is side h's number 9, and `#9` will do if only one row has that number, counting `09`, `#9` and `9 (c)`. Write `##` for a plain # before a number.
- **.sideline/** is the command's record of what it has sent, so keep it for as long as you may need to correct a picture. A picture counts as *sent* once the desk has been asked to publish it.

`send --once` exits with 0 if it has nothing left to send or to report, 1 if a picture, its XMP, a line, a roster row or (without `--xmp`) a missing ratings.txt needs attention, and 3 if the desk stayed out of reach or kept failing on a picture. It sends what it can in any case. Both commands exit with 2 for a bad option or setting, or trouble with the folder.

When it isn't clear what you want for a picture, the command *holds* it and tells you why. Nothing more of it is sent until you put that right.

`status` needs no connection, and shows things as `send` last saw them. "Unconfirmed" beside a picture, or "+1?" beside its notices, means that a call got no answer or was refused, so editors may or may not have it. Captions are in the desk's wording. Play 0 holds pictures that were withdrawn without being picked in this record, unless the desk has said that it never published them.

## Rating in the camera, captioning in a browser
Cameras and photo browsers save stars and captions as XMP, either inside a picture or in a *sidecar* file beside it. With `--xmp`, `send` also takes picks from the XMP of every JPEG in the folder, so there's nothing to retype, and no need for ratings.txt:

    tmp/sideline send match --xmp

- **To send a picture,** give it 3 stars or more, and a caption (the description) such as `#h9 scores past #a1`.
- **To correct it,** change the caption. That's one notice, and nothing is uploaded again.
- **To take it back for good,** reject it, or a copy of it. If the desk hasn't been asked to publish it yet, a reject only keeps it from going, even if a line picks it, and you can change your mind.
- **To overrule the XMP,** write a line. For a.jpg, the stars and the caption each come from the first of ratings.txt, a.jpg.xmp, a.xmp and the file itself that has them.

Only a rating of -1 is a reject. A browser's reject flag, such as `xmpDM:pick`, isn't one. If an earlier place gives a picked or sent picture stars and a later one gives it -1, the command doesn't guess which is newer. It holds the picture and reports both places until you make them agree, whatever its line says.

A file with no stars is passed over. XMP that can't be understood is reported, and holds back its picture until you mend it or, if it has no -1, write a line with stars and a caption. A sent picture keeps its last stars and caption if its XMP or its file goes.

With or without `--xmp`, two files are the same picture if they differ only in their XMP, IPTC and Exif blocks, and have the same time taken, or both have none. So a retagged copy isn't sent again, and withdrawing it withdraws the picture.

## When an editor phones for a picture
Add a `rush` line, in any capitals, above or below the picture's rating:

    echo 'IMG_0412.jpg rush' >> match/ratings.txt

Whatever editors still lack of it jumps the queue, its preview and then its full size, whatever its stars. An upload that it interrupts resumes later. Once `send` has seen the line, `status` shows:

    Play  Picture       Editors have  Notices  To send           Their caption
    1     IMG_0398.JPG  preview       0        full size         The opening goal
    2     IMG_0412.JPG  preview       0        full size (rush)  The red card

- **Corrections and withdrawals still go first, and so does one preview for each play.** A rushed picture can be the first of those previews. But as a second picture of its play it waits for other plays' first previews, and as an alternative or a full size it waits until every play has a preview.
- Several rushed pictures go one after another, in the order of their first `rush` lines.
- The line leaves the picture's stars and caption alone, whether they come from a line or from XMP. Deleting it ends the rush, and it can stay once editors have the full size.
- A rush doesn't pick a picture, or lift a hold. If the picture isn't picked, or is held, rejected or withdrawn, the rush is reported and sends nothing.
- `a.jpg 5 rush` is a caption, and `a.jpg rush now` can't be understood, so it holds the picture back.

## Known faults
- After a lost record, if a picture goes out again with a new Exif orientation and you withdraw it, editors keep the first one, even if you put the original file back.
- A withdrawal that runs straight into the next line, as in `a.jpg withdrawb.jpg rush`, is reported and only holds its picture, so editors keep it.
- If a piece of an upload is damaged on its way, the picture is reported as refused, so full sizes can pass its first preview until it's tried again.
- After a lost record, `status` can count a picture that's still to be withdrawn as a covered play, and so say that every play is covered when none is.
- A shirt whose side has a letter outside ASCII, such as `#Ö9`, goes out as you typed it, with no name and no report.
- In a record from before `--xmp`, a sent picture whose file was edited can be taken for that edit for good, so a retagged copy of the original is published again or fails to withdraw it, and withdrawing a copy of the edit withdraws it too.
- A no-break space before the word hides it in `a.jpg 5 withdraw wrong player`, so the picture is published with that caption.
- After a lost record, if you pick a picture that you withdrew before it was published, it can never go, but `send --once` exits with 0 and `status` shows no problem.
- If a run sees a waiting picture's file half written while you retag it, the picture can lose its play and its place in the queue.

## Limits
**Withdrawals.**
- Withdrawing or rejecting an edited a.jpg also withdraws that edit's copy under another name.
- A `withdraw` line waits for as long as ratings.txt keeps changing.

**Pictures.**
- A preview has no color profile, even if its picture has one.
- The command uploads from copies in .sideline/outbox. A copy that's lost from there isn't made again once its picture has been sent, so the full size may never go.

**XMP.**
- A reject that has stood for 3 s while `send` is watching counts, even during an outage, so you can then delete its files. A briefer reject, or one that no run sees, can be missed. Saving its file again starts the 3 s again.
- A line hides later XMP changes to whatever it gives, except a reject. To go back to the picture's own stars and caption, delete its lines.
- Emptying a sidecar's caption sends the file's older one, if it has one, as a correction.
- A Mac's `._a.xmp`, beside its `._a.jpg`, is reported as bad XMP, so `send --once --xmp` exits with 1 although everything went.
- The full size is the file as it stood when the desk was first asked to publish it, so it keeps its old embedded caption. Editors get the new one only as a notice.
- Use `--xmp` on every run for a folder. Without it, a reject isn't seen, a sent picture with no line is held, and a line with no caption gives an empty one.
- A browser that rewrites any other part of a file, such as its color profile or the index of its previews, makes a new edit. XMP's extended blocks aren't read for stars or captions.
- In a record from before `--xmp`, a picture is recognized once a run has seen its file as it was sent, or with the same name and time. Until then a retagged copy looks new, so run `send` before you retag, edit or rename.

**A name used twice.** The command notices only once it has seen the new file whole, and a picked picture had the name. So:
- A caption goes to the sent picture if it's written before the new file arrives, or if that file is renamed before the command has seen it whole.
- A sidecar's reject withdraws the sent picture in those cases too.
- If the old picture hadn't been sent, the new one goes out with the old line's caption.
- `withdraw` takes both pictures if it's written while the new one has the name. It also takes the new one if this record never picked the old one, or either has no time.

**A lost record.** The desk knows a picture only by its file's exact contents, and has no call that lists what it holds. Without .sideline:
- `withdraw` still works if the file is as it was sent. If the file is missing, that's reported. If it's been edited, the run prints "this version of the file was never published" and exits with 0, but editors keep the picture, so put the original back and run again. An edited file that's still rated goes out as a new picture.
- A retagged file looks new, so it's published again if it's still picked, and `withdraw` treats it as an edited one. A reject takes nothing back, and says nothing.
- Corrections catch up with the desk's notices only as far as the first wording that matches your line. So if you've gone back to a caption that editors once had, they keep a later one, and `status` shows yours, with no warning. Reword it to be sure.
- Two equal notices in a row are taken for the desk changing your caption, and reported. Reword it to go on. A desk that changes it differently every time is taken for old notices, and isn't stopped if it already had the picture's preview.
- Plays are numbered afresh, and a withdrawal whose line has gone is forgotten.

**A changed DESK_URL.** A folder's record is for one desk, and doesn't notice a change. Nothing is sent again. Later notices go to the new desk, which hasn't got those pictures, and the old desk's editors keep what they have. To file with a second desk, use a copy of the folder without .sideline.

## What's only tested
Tests check the following, but no proof covers it:
- The folder is read correctly. That includes ratings.txt, roster.csv, XMP, camera times and JPEG files, which pictures a mistaken line holds back, and turning XMP into stars and captions.
- You're told of each problem, and a reject is seen within 3 s.
- Previews are made properly, uploads resume, calls and their answers follow DESK.md, and a failing desk is tried again at the right pace.
- The command keeps going until its work is done, its record survives a kill or a power cut, and two runs keep out of each other's way.
- Editors end up with what you last asked for, whether or not you rush a picture.
- A new pick among 3,000 unrated 10 MB pictures reaches a fast desk within 5 s.

The tests run whole matches against a fake desk, with lost and late calls, server errors, lost records, kills, power cuts and a failing disk. In some of them, what the photographer and the connection do is drawn at random.

Two things are checked as the command runs: that a picture takes its steps in order, and that the saved record makes sense when it's opened.

## Working on it
`stet prove` proves the claims, and `stet prove --list-claims` lists them, including finer ones about the order, holds and rushes. `stet test --scripts` runs the tests. [NOTES.md](NOTES.md) has the rules that this page leaves out.

`send` works in rounds, and these files in src/ follow one round:

| File | What it does |
|-|-|
| sender.stet | It runs the rounds, and decides when `--once` ends. |
| folder.stet | It takes a look at the folder, with ratings.stet for the lines and catalog.stet for XMP. |
| update.stet | It brings the record, which is ledger.stet, up to date with that look. |
| rejects.stet | As part of that, it decides whether a -1 withdraws, waits or holds. |
| plan.stet | It chooses the most urgent step. |
| sender_steps.stet | It carries out the step, and tells retries.stet how that went. |

A module's own tests are beside it, and src/scenes/ runs the whole command, with a file for each subject.
