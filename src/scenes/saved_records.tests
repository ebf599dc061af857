// Records as they are on photographers' disks. Every later build has to open them.
import server/scenarios { CommandResult, Peers, run_command, write_file }
import ../fake_desk { FakeDesk }
import ../main { without_a_desk }

with scenarios, Peers = FakeDesk {}

// Writes a record in which ID_A and PRINT_A stand for a picture's two hashes, and so on up to E.
fn write_record(pictures: [Str], withdrawals: Str) {
  var record = `{"pictures":[` + pictures.join(",") + "],{withdrawals}" + `}`
  for letter in ["a", "b", "c", "d", "e"] {
    record = record.replace("ID_{letter.upper_ascii()}", letter.repeat(64))
    record = record.replace("PRINT_{letter.upper_ascii()}", "{letter}0".repeat(32))
  }

  write_file("match/.sideline/ledger.json", record)
}

const corrected = `{"file":"a.jpg","shot":{"id":"ID_A","taken":"2027-01-07T15:00:00.000Z",`
  + `"fingerprint":"PRINT_A"},`
  + `"play":1,"wish":{"send":{"stars":5,"caption":"two"}},"stage":{"published":"one"},`
  + `"notices":[{"correction":"two"}],"is_notice_unconfirmed":false,"has_full_size":true,`
  + `"failed_as_first":false,"may_have_past":false,"last_tags":{},"is_reject_disputed":false}`

const withdrawn = `{"file":"c.jpg","shot":{"id":"ID_C","taken":"2027-01-07T15:01:00.000Z",`
  + `"fingerprint":"PRINT_C"},"play":2,"wish":"withdraw","stage":{"published":"save"},`
  + `"notices":["withdrawal"],"is_notice_unconfirmed":false,"has_full_size":true,`
  + `"failed_as_first":false,"may_have_past":false,"last_tags":{},"is_reject_disputed":false}`

const on_hold = `{"file":"d.jpg","shot":{"id":"ID_D","taken":"2027-01-07T15:02:00.000Z",`
  + `"fingerprint":"PRINT_D"},"play":3,"wish":"hold","stage":{"published":"card"},`
  + `"notices":[],"is_notice_unconfirmed":false,"has_full_size":true,`
  + `"failed_as_first":false,"may_have_past":false,"last_tags":{},"is_reject_disputed":false}`

const rushed = `{"file":"b.jpg","shot":{"id":"ID_B","taken":"2027-01-07T15:00:02.000Z",`
  + `"fingerprint":"PRINT_B"},`
  + `"play":1,"wish":{"send":{"stars":3,"caption":"joy"}},"stage":"waiting",`
  + `"notices":[],"is_notice_unconfirmed":false,"has_full_size":false,`
  + `"failed_as_first":false,"may_have_past":true,"last_tags":{},`
  + `"is_reject_disputed":false,"rush_line":8}`

const stalled = `{"file":"e.jpg","shot":{"id":"ID_E","taken":"2027-01-07T15:03:00.000Z",`
  + `"fingerprint":"PRINT_E"},`
  + `"play":4,"wish":{"send":{"stars":4,"caption":"crowd"}},"stage":"offered",`
  + `"notices":[],"is_notice_unconfirmed":false,"has_full_size":false,`
  + `"failed_as_first":true,"may_have_past":true,"last_tags":{},"is_reject_disputed":false}`

const no_withdrawals = `"withdrawn_names":[],"withdrawn_ids":[],"withdrawn_fingerprints":[]`

test "a saved record and its problems are listed with no desk" {
  without_a_desk(() => {
    write_record(
      [corrected, withdrawn, on_hold, rushed, stalled],
      `"withdrawn_names":["c.jpg"],"withdrawn_ids":["ID_C"],"withdrawn_fingerprints":["PRINT_C"]`,
    )
    write_file(
      "match/.sideline/problems.txt",
      """
        d.jpg: line 6 of ratings.txt needs 0 to 5 stars and a UTF-8 caption, or withdraw
        e.jpg: the desk keeps failing on it: status 500

        """,
    )

    expect run_command("status match") == CommandResult {
      stdout: """
        Play  Picture  Editors have  Notices  To send             Their caption
        1     a.jpg    full size     1        -                   two
        1     b.jpg    nothing       0        alternative (rush)  -
        2     c.jpg    withdrawal    1        (withdrawn)         -
        3     d.jpg    full size     0        (on hold)           card
        4     e.jpg    unconfirmed   0        first preview       -

        Editors have a picture of 2 of 4 plays.

        Needs attention:
          d.jpg: line 6 of ratings.txt needs 0 to 5 stars and a UTF-8 caption, or withdraw
          e.jpg: the desk keeps failing on it: status 500

        """,
    }
  })
}

const older_unconfirmed = `{"file":"a.jpg","shot":{"id":"ID_A","taken":"2027-01-07T15:00:00.000Z"},`
  + `"play":1,"wish":{"send":{"stars":5,"caption":"two"}},"stage":{"published":"one"},`
  + `"notices":[],"is_notice_unconfirmed":true,"has_full_size":false}`

const older_canceled = `{"file":"b.jpg","shot":{"id":"ID_B","taken":"2027-01-07T15:01:00.000Z"},`
  + `"play":2,"wish":"withdraw","stage":"canceled",`
  + `"notices":[],"is_notice_unconfirmed":false,"has_full_size":false}`

test "a record from before fingerprints still opens" {
  without_a_desk(() => {
    write_record(
      [older_unconfirmed, older_canceled.replace("canceled", each("canceled", "ruled_out"))],
      `"withdrawn_names":["b.jpg"],"withdrawn_ids":["ID_B"]`,
    )

    expect run_command("status match") == CommandResult {
      stdout: """
        Play  Picture  Editors have  Notices  To send      Their caption
        1     a.jpg    preview       0 +1?    correction   one
        2     b.jpg    nothing       0        (withdrawn)  -

        Editors have a picture of 1 of 2 plays.

        """,
    }
  })
}

test "a record that lists a picture twice, or has a notice after a withdrawal, is damaged" {
  without_a_desk(() => {
    twin = corrected.replace("a.jpg", "b.jpg")
    revived = corrected
      .replace(`{"send":{"stars":5,"caption":"two"}}`, `"withdraw"`)
      .replace(`"notices":[`, `"notices":["withdrawal",`)
    if each(false, true) {
      write_record([corrected, twin], no_withdrawals)
    } else {
      write_record([revived], no_withdrawals)
    }

    run = run_command("status match")
    expect run.exit_code == 2 and run.stdout == "" and run.stderr.contains("damaged")
  })
}
