# Smallest Survey Correction

An HTTP service that checks survey forms against consistency rules, finds the fewest fields to
change, and borrows their replacements from the most similar clean form. It only proposes: the
original answers are kept beside each correction.

## Running it

    stet build
    CHIEF_NAME=chief CHIEF_PASSWORD='a long password' tmp/main

It listens on 127.0.0.1:8080 and saves in data/, unless HOST, PORT or DATA say otherwise. The
chief's account is made at the first start. Log in, and store a survey:

    TOKEN=$(curl -s 127.0.0.1:8080/login --json '{"name": "chief", "password": "a long password"}' |
      sed 's/.*"token":"\([^"]*\)".*/\1/')
    api() { curl -s -X "$1" "127.0.0.1:8080$2" -H "Authorization: Bearer $TOKEN" ${3:+--json "$3"}; echo; }

    api PUT /surveys/2027 '{
      "questions": {
        "sector": {"categories": ["fishing", "retail"], "trust": 9},
        "boats": {"categories": ["none", "one", "several"], "trust": 3}
      },
      "rules": {
        "fishers have boats": {"when": {"sector": ["fishing"]}, "then": {"boats": ["one", "several"]}}
      },
      "donor_limit": 2
    }'

A form that meets all of a rule's `when` has to meet all of its `then`, and a rule with no `when`
always applies. `trust` is from 1 to 1,000, and a field with less is changed sooner. Now submit a
clean form and a contradictory one:

    api PUT /surveys/2027/forms/F1 '{"answers": {"sector": "fishing", "boats": "one"}}'
    api PUT /surveys/2027/forms/F2 '{"answers": {"sector": "fishing", "boats": "none"}}'

The second reply is this, on one line:

    {"id":"F2","answers":{"sector":"fishing","boats":"none"},"confirmed":[],"status":"proposed",
     "invalid_fields":[],"broken_rules":["fishers have boats"],"fields_to_change":["boats"],
     "correction":{"donor":"F1","changes":{"boats":"one"},"answers":{"sector":"fishing","boats":"one"}}}

If the respondent confirms that they have no boats, the sector has to change instead. F2 then waits
for a donor, until a shop's form has come and you ask for another search:

    api POST /surveys/2027/forms/F2/confirmations '{"confirmed": ["boats"]}'
    api PUT /surveys/2027/forms/F3 '{"answers": {"sector": "retail", "boats": "none"}}'
    api POST /surveys/2027/corrections
    api GET /surveys/2027/report

## Recording a call-back

Say that you phone F2's owner, and learn that they have several boats after all. Send that as the
form's first revision:

    api PUT /surveys/2027/forms/F2/revisions/1 '{"reason": "call_back", "answers": {"boats": "several"}}'

The reply is the form. It keeps its original `answers`, but everything now goes by its
`current_answers`, so it's clean, has given its loan back, and may lend:

    {"id":"F2","answers":{"sector":"fishing","boats":"none"},
     "current_answers":{"sector":"fishing","boats":"several"},
     "revisions":[{"number":1,"reason":"call_back","answers":{"boats":"several"},"by":"chief",
       "at":"2027-01-07T16:40:12.345Z"}],
     "confirmed":["boats"],"status":"clean","invalid_fields":[],"broken_rules":[],"loans":0,
     "withdrawn":[]}

`withdrawn` lists the other forms that lost their corrections, because they borrowed from this one
and it's no longer clean or no longer has those values. They're `pending` until you search again.
The report still counts F2's boats as having needed repair, and now as `revised`:

    api POST /surveys/2027/corrections
    api GET /surveys/2027/report

- **If an answer was keyed wrongly,** the reason is `keying_slip`. Send what the paper says, or
  `null` for a blank. That confirms nothing, and can't change a confirmed answer, as a call-back
  can.
- **Number a form's revisions from 1,** up to 50. If you get 409 with the code `wrong_revision`,
  someone may have got there first, so read the form again.
- **If you get no reply,** send the same revision again. If it was stored you get 200, with
  `withdrawn` empty, and `GET /surveys/2027/forms?status=pending` lists the forms that are waiting.

## Changing the questions

The chief stores the survey again, which withdraws all of its corrections. **A question that any form
has confirmed can't be dropped or respelled,** since the service can't tell a respelled question from
a new one. That gets 409 with the code `confirmed_question` and a `field` such as `questions.vat`, and
nothing changes. You can still add questions, drop unconfirmed ones and change categories.

## Changing the donor limit

The chief stores the survey again, with another `donor_limit` and the same questions and rules, in
any order. This makes it 3:

    api GET /surveys/2027 | sed 's/"donor_limit":[0-9]*}$/"donor_limit":3}/' | api PUT /surveys/2027 @-

The corrections stay, with the same donors and values. Nothing is searched, so after raising the
limit, send `POST /surveys/2027/corrections` to find donors for the forms that are waiting.

- **If a form has already lent more than the new limit,** it keeps as many loans as that allows, to
  the forms whose ids come first as text. Its other borrowers lose their corrections and are
  `pending`, and the next search may give them other donors. Raising the limit again doesn't bring
  those corrections back, so first look at the `loans` in `GET /surveys/2027/forms?status=clean`.
- **If a question, category, trust or rule differs too,** every correction is withdrawn.
- **If you get 413,** the survey is shown in over 1 MiB. It can be shown longer than it was sent, as
  a rule that had no `when` is shown with an empty one. It then has to be sent in its shorter form, so
  change the limit in the file that you stored it from, and send `api PUT /surveys/2027 @survey.json`.
- **To start afresh** under the new limit, send `DELETE /surveys/2027/corrections`, and then search.

## Handing over to a new chief

The office has one chief. Stop the service, and start it on the same data with a new name:

    CHIEF_NAME=mere CHIEF_PASSWORD='another long password' tmp/main

The former chief is now an assistant, with the same password and tokens, and can still read every
form. If they've left, find their id by `GET /assistants`, and send `DELETE /assistants/ID`.

- **To hand over to an assistant or a former chief,** give them a new name, such as `ann2`, and then
  remove their old account. Starting with the name that they have changes nothing.
- **An assistant can keep their name** if the chief removes them first, and you then start with it.
  That only works if it has never been in CHIEF_NAME, even at a start that changed nothing.
- **Check that the new chief can log in.** If the name is used, the password is too weak or the disk
  is full, the service logs a warning and starts with the chief that it had.
- **Data from an earlier release may have several chiefs,** who can't see each other. Start once with
  CHIEF_NAME set to the one who stays, which needs no password. If that can't be saved, it won't start.

## Routes

| Route | Who | What it does |
|-|-|-|
| `POST /login` | anyone | Takes `name` and `password`, and returns a `token` |
| `POST /logout`, `POST /password` | the office | The second takes `old_password` and `new_password` |
| `GET`, `POST /assistants`, `DELETE /assistants/ID` | the chief | A new one needs a `name` and a `password` |
| `PUT /surveys/S` | the chief | Stores the questions, rules and limit. A change to the questions or rules withdraws the survey's corrections. A new limit withdraws only the loans that exceed it. A confirmed question has to stay |
| `GET /surveys`, `GET /surveys/S` | the office | Lists the surveys, or shows one |
| `PUT /surveys/S/forms/F` | the office | Takes `answers`, and optionally `confirmed`, and searches for a correction |
| `GET /surveys/S/forms/F` | the office | Shows a form. A clean one has its count of `loans` |
| `GET /surveys/S/forms` | the office | Takes `?status=`, `limit=`, and `from=` the last page's `next`. A page of large forms ends before its limit |
| `POST /surveys/S/forms/F/confirmations` | the office | Adds to `confirmed`, and searches again if it has to |
| `PUT /surveys/S/forms/F/revisions/N` | the office | Takes a `reason` and the new `answers`, withdraws the corrections that this spoils, and searches the form if it has to |
| `POST /surveys/S/corrections` | the office | Searches up to 500 forms that have no correction, or `?limit=`. Repeat with `?after=` its `next`, until that's null |
| `DELETE /surveys/S/corrections` | the chief | Withdraws them all, to search afresh once every clean form is in |
| `GET /surveys/S/report` | the office | Counts forms by status. For each question, `revised` counts the forms whose current answer differs from the original. `needed_repair` counts those and the forms that list it in `fields_to_change` or `invalid_fields`, once each and whatever their status, and `proposed` those whose correction changes it |

| A form's status | Means |
|-|-|
| `clean` | Every current answer is one of its question's categories, and no rule is broken |
| `proposed` | It has a `correction` |
| `no_donor` | Changing `fields_to_change` would do, but no clean form with loans left had values that fit |
| `impossible` | Nothing passes the rules without altering a confirmed field |
| `too_hard` | The search gave up, as described below. It never settles for a larger correction |
| `pending` | It isn't clean, and hasn't been searched since its correction or all of them were withdrawn, or its request was cut off |

A survey may have 200 questions of 1,000 categories, 1,000 rules of 20 questions a side, and 10,000
forms. Its JSON may take 1 MiB, and a name or an answer 200 bytes.

### Which forms are too hard

A form that one change would put right never is, whatever the rules and however many clean forms there
are. Any other gets a fixed amount of work, and is `too_hard` if it has too many combinations of
changes to compare. That depends on the rules as much as on the form. In trials it took:
- **Two wrong answers,** under 1,000 overlapping rules of 20 questions a side.
- **20 to 30 wrong answers, or 60 blanks and 10 wrong answers,** under 1,000 rules of two or three
  questions. Most such forms were still solved.
- **Several blank codes whose follow-ups have to change too.** What counts is how many different sets
  of follow-ups the categories need, multiplied over the codes. Two codes with 99 follow-ups each were
  solved, and so were five with ten each. Three with 60 weren't, nor six with ten, nor two of 500
  categories that each need a different ten.

Finding a donor has five times that work to itself, and a clean form that fails for the same reason as
an earlier one costs very little of it. No trial used it up, but thousands of clean forms that fail
for different reasons, under very large rules, could. A call-back that settles some of a form's
answers has it searched again.

### How long it takes

These were measured on this build, on a machine with four cores.

| Request | Time |
|-|-|
| A correction, among 1,500 forms of 40 questions | 20 ms |
| The same, among 10,000 forms of 200 questions, under 1,000 small rules | 0.5 s |
| The same, or the report, if every rule is as large as it may be | 4 to 6 s |
| Giving up on a form | up to 4 s more |
| The slowest batch in trials, with those rules and forms, and two that were `too_hard` | 12 s |
| A revision of the largest form | 0.03 s, or 0.6 s if it withdraws 9,999 of the largest corrections |
| A new limit | 0.01 s if it keeps that many, and 0.6 s if it withdraws them |

A survey's searches run one at a time, and a request has two minutes, including its wait. A batch ends
early, with a `next`, once it has done the work of two `too_hard` forms, or where a confirmation or a
revision has overtaken it. What it found up to there is saved.

## What's proved, and what isn't

**Proved,** of every change that any route can make to the stored data, including a route that's
added later (src/promises.stet). This assumes that the store itself works, and that only this
program has written to it. It all goes by the forms' current answers, whenever a revision arrives.
- Every stored correction passes every rule of the survey as it now stands, and alters no confirmed
  field. Its values are the answers of a clean form in the same survey. This holds because each
  correction is checked before it's saved, and a bad one would fail its request.
- A stored correction is the smallest. Without altering a confirmed field, the form can't pass by
  changing fewer fields, or as many with less trust in total (src/smallest.stet). Nothing smaller
  than a `no_donor` form's `fields_to_change` would do either, and nothing at all for an `impossible`
  form. That a form gets a correction when it could have one isn't proved.
- No more corrections borrow from a form than the limit allows. That counts the corrections
  themselves, and the store's index is proved to agree.
- No form is removed, no original answer or stored revision is changed or lost, and no confirmation
  is lost.
- A form's current answers are its original answers with its revisions applied in order.
- A confirmed answer changes only when a call-back on that question is stored.
- A question that a form has confirmed stays in its survey, and only a question that's in the survey
  is newly confirmed.
- Only an account with the chief's role changes a survey. That just one has it is only tested.

**Proved** of the functions that the routes call. That the routes pass them the request, and send
what they return, is only tested. What a function accepts can still be refused for its size: a survey
holds 10,000 forms, and the JSON of a form, confirmation or revision may take 256 KiB.
- A submission or a confirmation that's accepted leaves the form with the answers that were sent,
  and confirms the fields that it names and no others. A form that's sent again keeps its current
  answers, and newly confirms none that differs from the one that it sent.
- A new form is accepted if it answers only the survey's questions, and confirms only valid answers.
  So is a later confirmation of valid answers. The same form is accepted again, however the survey
  has changed, unless it newly confirms an answer that's blank, invalid or revised.
- A revision is accepted just if it repeats a stored one, or has the next number up to 50, names
  only the survey's questions, and is a call-back with categories or a keying slip that changes no
  confirmed answer. A new one is stored as it was sent, and any other stores nothing.
- A call-back confirms just the fields that it names, and a keying slip confirms none. A revision
  that changes an answer withdraws its form's correction. Other forms lose theirs, and are listed,
  just if the revised form can no longer lend to them. The order of that list is only tested.
- Changing only the limit stores it, and leaves every correction and status as it was, unless a
  donor has lent more than the new limit. That donor keeps as many loans as it may, and the rest are
  withdrawn. Which ones it keeps is only tested.
- A survey is refused with `confirmed_question` only if it lacks a present question that one of its
  forms has confirmed, and that's the question named.
- Any other change to a survey withdraws all of its corrections, and no other survey's.
- A form is shown with its stored answers, revisions, confirmations and correction, and as `clean`
  only if it passes.
- A question's `needed_repair` counts each of the survey's forms in which it's blank, invalid,
  revised or among the fields to change, exactly once, and no other form. Its `revised` counts just
  those whose current answer differs from the original. A form that's `pending`, `impossible` or
  `too_hard` has no fields to change, so its broken rules add nothing to these counts.
- The search never says `too_hard` of a form that one change would put right. A form that an earlier
  release called `too_hard` stays so until it's searched again.
- A survey is called contradictory only if no form could pass it.

It's also proved that every route but `POST /login` and `GET /healthz` needs a sign-in, and that a
request waits for a turn before it saves a search's results, changes a survey or withdraws all of
its corrections.

**Checked at run time.** The store also checks every change against the first list above, apart from
a correction's being the smallest and a new confirmation's being of a question, and against the limit of 10,000 forms. It checks that a change to
a survey adds or alters no correction, and leaves none standing if the questions or rules differ.

**Only tested:**
- That the search finishes, which other forms are `too_hard`, that the fields named for `no_donor`
  would do, that a donor is found when one fits and is the most similar, and that contradictory rules are
  noticed. Findings are compared with trying every combination, on random surveys that are small, or
  have 60 overlapping rules on 9 questions, or have up to 999 categories a question. Adding
  hundreds of clean forms and rules has to leave them the same. Rules that contradict each other
  only in an intricate way can go unnoticed, as when 12 questions must all differ in 11 categories.
  Forms are also drawn with up to three blank codes, and with up to four wrong answers under long
  chains of rules, among 9,998 clean forms that don't fit.
- That a search answers in time, and that one form's search doesn't cost the others their corrections.
  The scripts in test/ try that in the built server, with the largest rules and forms, and with
  searches that give up or go deep. One also runs the command above for changing the limit.
- The statuses, fields to change and loans that are shown, and the report's other counts. They're
  compared with a plain model after each of a random series of submissions, confirmations,
  revisions, searches and changes to the survey. So are the statuses of refusals.
- That answers are read from and written to JSON exactly, and the lists of broken rules and invalid
  fields that are shown. A revision's `by` and `at`, and that data from before revisions opens.
- Sign-in itself, which routes are the chief's, and that no reply to an outsider depends on whether
  a form exists.
- That a start leaves one chief, who sees and can remove every other account. That's compared with a
  plain model over random starts, hirings and removals, and a handover is tried with crashes and
  disk faults. The compiler checks that only the code that runs at the start can set a role.
- Requests that race, crashes and disk faults, in simulation. That includes that turns keep a
  survey's searches apart, and that a search which a revision overtakes still succeeds.
  test/run.stet runs the built server with 200 questions, 1,000 rules and 10,000 forms, and searches
  a backlog while an assistant sends forms, and again while they send call-backs. It also raises and
  lowers the limit.
