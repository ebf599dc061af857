# Notes

## Open questions
SPEC.md is a brief, so these were decided without the owner.

- **Which picture desk?** SPEC.md names no protocol, so the command has a small one of its own. A real desk needs an adapter, and has to let the first write win.
- **Where do ratings come from?** From one text file in the folder, and not from XMP inside the pictures.
- **Can a withdrawal be undone?** No, since "never appears" would otherwise depend on a line staying in a file.
- **Is a first preview "waiting" when it can't be sent?** No. If its caption has an unknown shirt number, its file is incomplete or the desk refuses it, that's reported, and it doesn't hold up other pictures.

## Rules that must always hold
1. A picture is published once, however often the connection or the laptop fails.
2. A picture's corrections are numbered 1, 2, 3 and so on without gaps, and its withdrawal is the last.
3. A picture that I withdraw before it's published never appears.
4. No second picture of a play starts while another play's first preview is waiting, and every play has a preview before any alternative or full size is sent.
5. Once the connection is back, editors get my latest caption or my withdrawal.
6. A caption never names a player by guesswork.
7. The status list never says that editors have something that the desk hasn't confirmed.
