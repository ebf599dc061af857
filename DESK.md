# What the picture desk has to do

A call can be lost, repeated or delayed. So every write is a PUT in which **the first write wins, and the answer says what stands**. Paths are below `DESK_URL`, and answers are JSON with a 2xx status. A caption has to come back exactly as it was sent, since any difference is taken for a caption that needs correcting. After two corrections that come back changed, the command reports it and stops.

## Uploads
A file is named by its SHA-256 in hex. Editors can't see an upload until a picture refers to it. A piece can be as large as 1 MiB (1,048,576 bytes).

| Call | What the desk does | Answer |
|-|-|-|
| `GET /uploads/SHA` | Nothing. An unknown file has 0 bytes. | `{"received": 65536}` |
| `PUT /uploads/SHA?size=N&offset=N`, with a piece as its body | Adds the piece if it has exactly `offset` bytes. It starts again from 0 if the finished file has the wrong hash. | The same |

## Pictures
A picture's `ID` is the SHA-256 of its full-size file.

| Call | What the desk does | Answer |
|-|-|-|
| `PUT /pictures/ID` with `{"file", "play", "taken", "caption", "preview"}` | Publishes it, unless it's already published or canceled. `preview` names a finished upload. `taken` is the camera's clock, with no zone, and may be missing. | `{"state": "published", "caption": …}`, with the caption that it was first published with, or `{"state": "canceled"}` |
| `PUT /pictures/ID/cancellation` | Promises never to publish it, unless it already has. It may never have heard of it. | The same |
| `PUT /pictures/ID/notices/N` with `{"kind": "correction", "caption": …}` or `{"kind": "withdrawal"}` | Shows editors the notice, unless it already has notice N. Numbers start at 1. | Its notice N, in the same form |
| `PUT /pictures/ID/full-size` | Gives editors the finished upload `ID`, unless the picture has been withdrawn. | `{"has_full_size": true}` |

## Refusals
A 4xx with `{"error": "why"}` refuses one picture. A 5xx is tried again, and after three for one picture, others may pass it. Any other answer that isn't listed above, and any 401, 408 or 429, is taken for a bad connection, since it may come from a stadium's sign-in page.
