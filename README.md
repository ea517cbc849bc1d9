# Smallest Survey Correction

This is an HTTP service for a small statistics office that can't chase every contradictory form. The
chief stores a survey's questions and rules, and assistants submit its forms. When a form breaks a
rule, the service finds the fewest and least trusted fields to change. It borrows their values from
the most similar clean form, which is called the donor. It only proposes that correction, and keeps
the original answers beside it.

## Correcting a form

Build and start the service. The first start makes the chief's account.

    stet build
    CHIEF_NAME=chief CHIEF_PASSWORD='a long password' tmp/main

It listens on 127.0.0.1:8080 and saves in data/, unless HOST, PORT or DATA say otherwise. In another
terminal, log in and store a survey:

    TOKEN=$(curl -s 127.0.0.1:8080/login --json '{"name": "chief", "password": "a long password"}' |
      sed 's/.*"token":"\([^"]*\)".*/\1/')
    api() { curl -s -X "$1" "127.0.0.1:8080$2" -H "Authorization: Bearer $TOKEN" ${3:+--json "$3"}; echo; }

    api PUT /surveys/2027 '{
      "questions": {
        "sector": {"categories": ["fishing", "retail"], "trust": 9},
        "boats": {"categories": ["none", "one", "several"], "trust": 3}
      },
      "rules": {
        "fishers have boats": {"when": {"sector": ["fishing"]}, "then": {"boats": ["one", "several"]}}
      },
      "donor_limit": 2
    }'

A form that meets all of a rule's `when` has to meet all of its `then`, and a rule with no `when`
always applies. `trust` is from 1 to 1,000, and a field with less is changed sooner. `donor_limit` is
how many corrections may borrow from one form. Now submit a clean form and a contradictory one:

    api PUT /surveys/2027/forms/F1 '{"answers": {"sector": "fishing", "boats": "one"}}'
    api PUT /surveys/2027/forms/F2 '{"answers": {"sector": "fishing", "boats": "none"}}'

The second reply is this, on one line:

    {"id":"F2","answers":{"sector":"fishing","boats":"none"},"confirmed":[],"status":"proposed",
     "invalid_fields":[],"broken_rules":["fishers have boats"],"fields_to_change":["boats"],
     "correction":{"donor":"F1","changes":{"boats":"one"},"answers":{"sector":"fishing","boats":"one"}}}

| A form's status | What it means |
|-|-|
| `clean` | Every question is answered with one of its categories, and no rule is broken |
| `proposed` | It has a `correction` |
| `no_donor` | Changing `fields_to_change` would do, but no clean form with loans left had values that fit |
| `impossible` | Nothing passes the rules without altering a confirmed field |
| `too_hard` | The search gave up, and proposes nothing in place of the smallest correction |
| `pending` | It needs a search, as after a withdrawal, a change to the survey or a request that was cut off |

Early forms have few donors to choose from. Once every form is in, the chief can withdraw the
corrections and search afresh. The report then says how often each question needed repair.

    api DELETE /surveys/2027/corrections
    api POST /surveys/2027/corrections
    api GET /surveys/2027/report

A question's `revised` counts the forms whose current answer differs from the original. Its
`needed_repair` counts those and the forms that list it in `fields_to_change` or `invalid_fields`,
once each, so a broken rule adds nothing until a search has chosen fields. Its `proposed` counts
those whose correction changes it.

## Recording a call-back

Say that you phone F2's owner, and learn that they have several boats. Send that as the form's first
revision:

    api PUT /surveys/2027/forms/F2/revisions/1 '{"reason": "call_back", "answers": {"boats": "several"}}'

The form keeps its original `answers`, but everything now goes by its `current_answers`. So F2 is
clean, has given its loan back, and may lend. A call-back also confirms its answers, and no
correction alters a confirmed field. The reply's `withdrawn` lists any forms that lost their
corrections, because this one is no longer clean or no longer has the values that they borrowed.

- **If an answer was keyed wrongly,** the reason is `keying_slip`. Send what the paper says, or
  `null` for a blank. That confirms nothing, and can't change a confirmed answer, as a call-back can.
- **Number a form's revisions from 1.** If you get 409 with the code `wrong_revision`, someone may
  have got there first, so read the form again.
- **If you get no reply,** send the same revision again. If it was stored you get 200, with
  `withdrawn` empty, and the forms that lost their corrections are listed as `pending`.
- **A call-back is safer than a confirmation,** such as `{"confirmed": ["boats"]}`. That names only a
  field, so it confirms whatever the answer is when it arrives, even one that a colleague has just
  changed.

## Changing a survey

The chief stores the survey again. A change to any question, category, trust or rule withdraws all of
its corrections. A question that any form has confirmed can't be dropped or respelled, and trying
gets 409 with the code `confirmed_question`.

If only `donor_limit` differs, the corrections stay. Nothing is searched, so ask for a search after
raising it. This makes it 3:

    api GET /surveys/2027 | sed 's/"donor_limit":[0-9]*}$/"donor_limit":3}/' | api PUT /surveys/2027 @-

- **If a form has lent more than the new limit,** it keeps as many loans as that allows, to the ids
  that come first as text. Its other borrowers are `pending`, and raising the limit again doesn't
  bring their corrections back. So first look at the clean forms' `loans`.
- **If you get 413,** the survey is shown longer than it was sent, since a rule that had no `when` is
  shown with an empty one. Change the limit in your own file, and send it as `@survey.json`.

## Handing over to a new chief

The office has one chief. Stop the service, and start it on the same data with a new CHIEF_NAME and
CHIEF_PASSWORD. The former chief is then an assistant, with the same password and tokens, so remove
them if they've left.

- **Check that the new chief can log in.** If the name is used, the password is too weak or the disk
  is full, the service logs a warning and keeps the chief that it had.
- **To hand over to an assistant or a former chief,** give them a new name, and then remove their old
  account. An assistant who is removed first can keep their name, if it has never been in CHIEF_NAME.
- **If data from an earlier release has several chiefs,** start once with CHIEF_NAME set to the one
  who stays, which needs no password. If that can't be saved, the service won't start.

## Routes

| Route | Who | What it does |
|-|-|-|
| `POST /login` | anyone | Takes `name` and `password`, and returns a `token` |
| `GET /healthz` | anyone | Says that the service is up |
| `POST /logout`, `POST /password` | the office | The second takes `old_password` and `new_password` |
| `GET`, `POST /assistants`, `DELETE /assistants/ID` | the chief | A new one needs a `name` and a `password` |
| `PUT /surveys/S` | the chief | Stores the questions, rules and limit |
| `GET /surveys`, `GET /surveys/S` | the office | Lists the surveys, or shows one |
| `PUT /surveys/S/forms/F` | the office | Takes `answers`, and optionally `confirmed` |
| `GET /surveys/S/forms/F` | the office | Shows a form |
| `GET /surveys/S/forms` | the office | Takes `?status=`, a `limit=` of up to 200, and `from=` the last page's `next`. A page of large forms ends early |
| `POST /surveys/S/forms/F/confirmations` | the office | Adds to `confirmed` |
| `PUT /surveys/S/forms/F/revisions/N` | the office | Takes a `reason` and the new `answers` |
| `POST /surveys/S/corrections` | the office | Searches up to 500 forms that need it, or `?limit=`. Repeat with `?after=` its `next`, until that's null |
| `DELETE /surveys/S/corrections` | the chief | Withdraws them all |
| `GET /surveys/S/report` | the office | Counts the forms by status, and each question's repairs |

## Limits

A survey may have 200 questions of 1,000 categories, 1,000 rules of 20 questions a side, and 10,000
forms with 50 revisions each. Its JSON may take 1 MiB, any other request's 256 KiB, and a name or an
answer 200 bytes.

**A form that's sent by mistake can't be removed,** and nor can a survey. It stays in the report, and
borrows or lends like any other.

**An earlier form can take the only donor that fits a later one.** The later one is then `no_donor`,
even if another donor would have done for the first. A fresh search goes in the order of the ids and
may do the same, so raise the limit or wait for more clean forms.

**Rules that no form can pass may be accepted** if they contradict each other only intricately, as
when 12 questions must all differ in 11 categories.

**Memory.** All the data is kept in memory. A survey of 200 questions, 1,000 small rules and nearly
10,000 forms took 267 MB, and long names and revisions take more. Allow over twice what the data
takes, which `STET_MEMORY=1G` does for one such survey. By default the service may use all that its
machine or container has. When memory runs out, new forms get 507, and searches and lists may fail
too. Nothing that was stored is lost, so start it again with more.

**Forms that are too hard.** A form that needs several changes gets a fixed amount of work, and is
`too_hard` if it has too many combinations to compare. A call-back that settles some of its answers
has it searched again. In trials, it took one of these:
- Two wrong answers were enough under 1,000 overlapping rules of 20 questions a side.
- Under 1,000 rules of two or three questions, it took 20 to 30 wrong answers, or 60 blanks and 10
  wrong answers. Most such forms were still solved.
- Several blank codes were enough if their follow-up questions had to change too. Two codes with 99
  follow-ups each were solved, and so were five with ten. Three with 60 weren't, nor six with ten,
  nor two of 500 categories that each need a different ten.

Finding a donor gets five times as much work. No trial used that up, but thousands of clean forms
that fail for different reasons, under very large rules, could.

**Time.** A survey's searches run one at a time, and a request has two minutes, including its wait. A
batch ends early, with a `next`, once it has done the work of two `too_hard` forms, or where a
confirmation or a revision has overtaken it. These times are from a machine with four cores.

| Request | Time |
|-|-|
| A correction, among 1,500 forms of 40 questions | 20 ms |
| The same, among 10,000 forms of 200 questions, under 1,000 small rules | 0.5 s |
| The same, or the report, if every rule is as large as it may be | 4 to 6 s |
| Giving up on a form | up to 4 s more |
| The slowest batch in trials | 12 s |
| A revision or a new limit | up to 0.03 s, or 0.6 s if it withdraws 9,999 corrections |

## What's proved, and what's only tested

The proofs cover every change that a route can make, including a route that's added later. They
assume that the store works, and that only this program has written to it. What's said of requests
and replies is proved of the functions that the routes call. Passing those the request, and sending
what they return as JSON, is only tested.

**Corrections.** These are proved:
- A stored correction passes every rule as it now stands, alters no confirmed field, and has the
  current answers of a clean form in the same survey. That holds because each is checked before it's
  saved.
- The form couldn't pass by changing fewer unconfirmed fields, or as many with less trust in total.
  The same goes for a `no_donor` form's fields, and nothing at all would repair an `impossible` one.
- No form lends more often than the limit allows.
- The search never calls a form `too_hard` if one change would put it right. A form that an earlier
  release called so keeps that status until it's searched again.

It's only tested that the search finishes in time, that a `no_donor` form's fields would do, that a
donor is found when one fits, and that it's the most similar. The tests compare the search with
trying every combination, on random surveys.

**Forms.** These are proved:
- No form, original answer, revision or confirmation is lost, and the current answers are the
  original ones with the revisions applied in order. Only a call-back changes a confirmed answer.
- A form, a confirmation or a revision that's accepted is stored as it was sent. It confirms just
  the fields in its `confirmed`, or a call-back's answers. Sending a form or a revision again
  changes no answer.
- Within the limits on size, a new form is accepted if it answers only the survey's questions and
  confirms only valid answers. So is a later confirmation of valid answers, and the same form again,
  unless that newly confirms an answer that's blank, invalid or revised.
- A new revision is accepted just if it has the next number, names only the survey's questions, and
  is a call-back with categories or a keying slip that changes no confirmed answer.
- A revision that changes an answer withdraws its form's correction. Other forms lose theirs, and are
  listed, just if the form can no longer lend to them.
- A form is shown with its stored answers, revisions, confirmations and correction, and as `clean`
  only if it passes. The report's `needed_repair` and `revised` count what's said above.

The rest of what's shown is only tested, including the other statuses, the loans, the report's other
counts and the codes of refusals. Most of it is compared with a plain model after each of a random
series of requests.

**Surveys.** These are proved:
- A new limit withdraws only the loans that exceed it. Any other change withdraws all of the survey's
  corrections, and no other survey's.
- A confirmed question stays in its survey, and `confirmed_question` only ever names such a question.
- A survey is called contradictory only if no form could pass it.

Which loans a lower limit keeps, and that contradictory rules are noticed, are only tested.

**Access.** It's proved that every route but `POST /login` and `GET /healthz` needs a sign-in, and
that only an account with the chief's role changes a survey. It's only tested that sign-in works,
that the chief's other routes refuse assistants, that a start leaves one chief, and that an outsider
can't tell whether a form exists.

**Races and failures.** It's proved that a request waits for a turn before it saves a search, changes
a survey or withdraws all of its corrections. That turns keep those apart is only tested, in
simulation, as are other races, crashes, disk faults and opening older data.

The scripts in test/ try the built service at its largest sizes. To run every proof and test,
use `stet prove --thorough` and `stet test --thorough --scripts`.
