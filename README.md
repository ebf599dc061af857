# Sideline Photo Filing

`sideline` sends a photographer's best pictures to a picture desk over a weak connection. Corrections and withdrawals go first, then one preview for each play, then alternatives, and then full sizes. Uploads resume where they broke off, and it's safe to stop the command at any moment.

## Trying it
Build it with `stet release -o out/sideline`. Then start the stand-in desk, which prints what editors see, with `python3 demo/desk.py 8080`, and in another terminal:

    mkdir match
    cp test/pictures/baseline.jpg match/IMG_0412.JPG
    printf 'side,number,name,team\nh,9,Ada Okafor,Rovers\na,1,Mei Tan,United\n' > match/roster.csv
    echo 'IMG_0412.jpg 5 #h9 scores past #a1' >> match/ratings.txt

    export DESK_URL=http://127.0.0.1:8080
    out/sideline send match --once
    echo 'IMG_0412.jpg 5 #h9 heads past #a1' >> match/ratings.txt
    out/sideline send match --once
    out/sideline status match

The last command prints:

    Play  Picture       Editors have  Notices  To send  Their caption
    1     IMG_0412.JPG  full size     1        -        Ada Okafor (Rovers #9) heads past Mei Tan (United #1)

    Editors have a picture of 1 of 1 play.

At a match, leave out `--once`, and `send` keeps watching the folder. Set `DESK_TOKEN` if the desk needs a bearer token. [DESK.md](DESK.md) says what a desk has to do.

## The folder
- **Pictures** are JPEG files. Those that were taken within 10 s of each other (`--gap`) are one play. The command makes the previews, usually 720 to 1,400 pixels on their long side.
- **ratings.txt** has lines of `FILE STARS CAPTION`. A picture is sent if it has at least 3 stars out of 5 (`--min-stars`). To correct a caption, edit its line or add a later one. To take a picture back for good, write `FILE withdraw`.
- **roster.csv** names the players. In a caption, `#h9` is side h's number 9, and `#9` will do if only one side has it. Write `##` for a plain # before a number.
- **.sideline/** is the command's record of what it has sent. Keep it for as long as you may need to correct a picture.

`send --once` exits with 0 if everything went, 1 if a picture or a line needs attention, and 3 if the desk stayed out of reach. Both commands exit with 2 for a bad option or setting, or trouble with the folder.

`status` needs no connection, and shows things as `send` last saw them. "Unconfirmed" beside a picture, or "+1?" beside its notices, means that a call got no answer, so editors may or may not have it.

## What's proved, and what's only tested
These are proved of the command's own record. That the record matches the folder, the disk and the desk is only tested.

- No picture is listed twice. The desk is never asked to publish one that's recorded as published or withdrawn, and neither fact is ever forgotten.
- A notice is sent with the number after the last confirmed one. Confirmed notices keep their numbers, and none follows a withdrawal.
- No second picture of a play is chosen while another play's first preview is waiting. No alternative or full size is chosen while a play that has a picture to send has none published.
- No upload is chosen while a correction or a withdrawal is owed, and something is chosen whenever anything is owed. This rule and the last leave out pictures that are on hold or set aside. Which pictures those are, and which caption editors have, is only tested.
- A picture joins a play only if it's within the gap of one of its pictures, and otherwise starts a new one.
- A shirt is given a name only if exactly one row of the roster matches it. Finding and matching the shirts in a caption is only tested.
- What the status list takes editors to have is what's recorded as confirmed. Printing it is only tested.

Each step in a picture's record is also checked as it's made, so that one can't skip from waiting to published.

The tests run whole matches against a fake desk, with lost and late calls, kills, power cuts, a failing disk and two runs at once. Reading ratings, camera times and JPEG files, making previews and resuming uploads are only tested. So is the outcome at the desk, which depends on its following DESK.md.
