# Sideline Photo Filing

`sideline` sends a photographer's best pictures to a picture desk over a weak connection. Corrections and withdrawals go first, then one preview for each play, then alternatives, and then full sizes. Uploads resume where they broke off, and it's safe to stop the command at any moment.

## Trying it
Build it with `stet release -o out/sideline`. Then start the stand-in desk, which prints what editors see, with `python3 demo/desk.py 8080`, and in another terminal:

    mkdir match
    cp test/pictures/baseline.jpg match/IMG_0412.JPG
    printf 'side,number,name,team\nh,9,Ada Okafor,Rovers\na,1,Mei Tan,United\n' > match/roster.csv
    echo 'IMG_0412.jpg 5 #h9 scores past #a1' >> match/ratings.txt

    export DESK_URL=http://127.0.0.1:8080
    out/sideline send match --once
    echo 'IMG_0412.jpg 5 #h9 heads past #a1' >> match/ratings.txt
    out/sideline send match --once
    out/sideline status match

The last command prints:

    Play  Picture       Editors have  Notices  To send  Their caption
    1     IMG_0412.JPG  full size     1        -        Ada Okafor (Rovers #9) heads past Mei Tan (United #1)

    Editors have a picture of 1 of 1 play.

At a match, leave out `--once`, and `send` keeps watching the folder. Set `DESK_TOKEN` if the desk needs a bearer token. [DESK.md](DESK.md) says what a desk has to do.

## The folder
- **Pictures** are JPEG files. One that was taken within 10 s (`--gap`) of a picture that's already picked joins its play. The command makes the previews, usually 720 to 1,400 pixels on their long side.
- **ratings.txt** has lines of `FILE STARS CAPTION`. A picture is sent if it has at least 3 stars out of 5 (`--min-stars`). To correct a caption, edit its line or add a later one. To take a picture back for good, write `FILE withdraw`.
- **roster.csv** names the players. In a caption, `#h9` is side h's number 9, and `#9` will do if only one side has it. Write `##` for a plain # before a number.
- **.sideline/** is the command's record of what it has sent. Keep it for as long as you may need to correct a picture.

`send --once` exits with 0 if everything went, 1 if a picture or a line needs attention, and 3 if the desk stayed out of reach. Both commands exit with 2 for a bad option or setting, or trouble with the folder.

`status` needs no connection, and shows things as `send` last saw them. "Unconfirmed" beside a picture, or "+1?" beside its notices, means that a call got no answer or was refused, so editors may or may not have it.

## What's proved, and what's only tested
The proofs begin with the ratings, roster and files as the command has read them, and end with the calls that it makes and the record that it saves.

**From the folder to the record**
- Every withdrawal in the ratings is recorded, by name and, if its file can be read, by contents. One that finds neither a listed picture nor a whole file is reported.
- A withdrawal covers whatever file has its name, except a picture from another time that gets the name after a listed one was withdrawn. Nothing else is withdrawn.
- A withdrawn picture doesn't come back under its name or with its contents. If the withdrawal was recorded by contents, another picked file with them can't be sent by saving it again.
- A pick with enough stars, a whole file and a caption that can be expanded is listed, unless it's withdrawn, it's a copy of a listed picture or its name has already been sent.
- A listed picture has its line's stars and caption, unless it's withdrawn or on hold. It's on hold just when its line is missing or unclear, a shirt can't be named, or:
  - before the desk is asked to publish it, its file is missing or unusable or it has too few stars
  - after that, another picture has its file's name, or its caption is new to editors and in doubt. A caption is in doubt while the file is unusable, or if the line had it while another picture had the name.
- Each shirt in a caption becomes the one roster row that matches it, and the caption is refused if there's none or more than one.
- A picture joins a play only if it's within the gap of one of its pictures, and otherwise starts a new one. That it joins the nearest is only tested.

**What's sent next**
- No second picture of a play is chosen while another play's first preview is waiting. No alternative or full size is chosen while a play that has a picture to send has none published.
- No upload is chosen while a correction or a withdrawal is owed, and something is chosen whenever anything is owed.
- Among pictures that need the same thing, one that's under way goes first, then more stars, and then the one that was listed first. So a picture never starts ahead of a better one that's waiting in its play.
- These rules leave out pictures that are on hold or set aside. A picture is set aside only after a step of its own has failed, and not because the desk was unavailable. That lasts for at most a minute, or the rest of a `--once` run, and only while the same is asked for it. Reading the clock is only tested.
- Each step is chosen after a fresh look at the folder, and makes at most one call. That the command keeps taking steps until the work is done is only tested.

**Calls and the record**
- No picture is listed twice. The desk is never asked to publish one that's recorded as published or withdrawn, and neither fact is ever forgotten.
- Once the desk has been asked to publish a picture, it keeps its play and its file name, and a delivered full size stays delivered.
- A notice has the latest caption or the withdrawal, and the number after the last confirmed one. Confirmed notices keep their numbers, and none follows a withdrawal.
- A publication, a cancellation, a notice or a full size is recorded as confirmed only when the desk has just said so of that picture. A change to the record counts only once it's been saved.
- A picture's row in the status list has what's recorded as confirmed: what editors have, the count of notices, and the caption that those notices leave them with. The words for what they have, the list's layout and its count of plays are only tested.

**Checked as it runs:** each step in a picture's record, so that one can't skip from waiting to published, and the record's own rules when it's read from the disk.

**Only tested**
- Reading the folder, ratings.txt, roster.csv, camera times and JPEG files, making previews, resuming uploads and keeping up their speed, and reporting other mistakes.
- Writing calls and reading their answers, which includes telling a refusal from a bad connection.
- That the saved record survives a kill or a power cut, and that two runs keep out of each other's way.
- The outcome at the desk, which depends on its following DESK.md.

The tests run whole matches against a fake desk, with lost and late calls, kills, power cuts, a failing disk and two runs at once. In the drawn matches, the photographer also rates, withdraws, edits, renames and deletes pictures and changes the roster. Each call there is judged by the folder as it then stood, and the status list is compared with the desk after each power cut and at the end.
