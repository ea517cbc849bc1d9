# Smallest Survey Correction

An HTTP service that checks survey forms against consistency rules, finds the fewest fields to
change, and borrows their replacements from the most similar clean form. It only proposes: the
original answers are kept beside each correction.

## Running it

    stet build
    CHIEF_NAME=chief CHIEF_PASSWORD='a long password' tmp/main

It listens on 127.0.0.1:8080 and saves in data/, unless HOST, PORT or DATA say otherwise. The
chief's account is made at the first start. Log in, and store a survey:

    TOKEN=$(curl -s 127.0.0.1:8080/login --json '{"name": "chief", "password": "a long password"}' |
      sed 's/.*"token":"\([^"]*\)".*/\1/')
    api() { curl -s -X "$1" "127.0.0.1:8080$2" -H "Authorization: Bearer $TOKEN" ${3:+--json "$3"}; echo; }

    api PUT /surveys/2027 '{
      "questions": {
        "sector": {"categories": ["fishing", "retail"], "trust": 9},
        "boats": {"categories": ["none", "one", "several"], "trust": 3}
      },
      "rules": {
        "fishers have boats": {"when": {"sector": ["fishing"]}, "then": {"boats": ["one", "several"]}}
      },
      "donor_limit": 2
    }'

A form that meets all of a rule's `when` has to meet all of its `then`, and a rule with no `when`
always applies. `trust` is from 1 to 1,000, and a field with less is changed sooner. Now submit a
clean form and a contradictory one:

    api PUT /surveys/2027/forms/F1 '{"answers": {"sector": "fishing", "boats": "one"}}'
    api PUT /surveys/2027/forms/F2 '{"answers": {"sector": "fishing", "boats": "none"}}'

The second reply is this, on one line:

    {"id":"F2","answers":{"sector":"fishing","boats":"none"},"confirmed":[],"status":"proposed",
     "invalid_fields":[],"broken_rules":["fishers have boats"],"fields_to_change":["boats"],
     "correction":{"donor":"F1","changes":{"boats":"one"},"answers":{"sector":"fishing","boats":"one"}}}

If the respondent confirms that they have no boats, the sector has to change instead. F2 then waits
for a donor, until a shop's form has come and you ask for another search:

    api POST /surveys/2027/forms/F2/confirmations '{"confirmed": ["boats"]}'
    api PUT /surveys/2027/forms/F3 '{"answers": {"sector": "retail", "boats": "none"}}'
    api POST /surveys/2027/corrections
    api GET /surveys/2027/report

## Routes

| Route | Who | What it does |
|-|-|-|
| `POST /login` | anyone | Takes `name` and `password`, and returns a `token` |
| `POST /logout`, `POST /password` | the office | The second takes `old_password` and `new_password` |
| `GET`, `POST /assistants`, `DELETE /assistants/ID` | the chief | A new one needs a `name` and a `password` |
| `PUT /surveys/S` | the chief | Stores the questions, rules and limit. A change withdraws the survey's corrections |
| `GET /surveys`, `GET /surveys/S` | the office | Lists the surveys, or shows one |
| `PUT /surveys/S/forms/F` | the office | Takes `answers`, and optionally `confirmed`, and searches for a correction |
| `GET /surveys/S/forms/F` | the office | Shows a form. A clean one has its count of `loans` |
| `GET /surveys/S/forms` | the office | Takes `?status=`, `limit=`, and `from=` the last page's `next` |
| `POST /surveys/S/forms/F/confirmations` | the office | Adds to `confirmed`, and searches again if it has to |
| `POST /surveys/S/corrections` | the office | Searches up to 500 forms that have no correction, or `?limit=`. Repeat with `?after=` its `next`, until that's null |
| `DELETE /surveys/S/corrections` | the chief | Withdraws them all, to search afresh once every clean form is in |
| `GET /surveys/S/report` | the office | Counts forms by status. For each question, `needed_repair` counts the forms that list it in `fields_to_change`, and `proposed` those that also found a donor |

| A form's status | Means |
|-|-|
| `clean` | Every answer is one of its question's categories, and no rule is broken |
| `proposed` | It has a `correction` |
| `no_donor` | Changing `fields_to_change` would do, but no clean form with loans left had values that fit |
| `impossible` | Nothing passes the rules without altering a confirmed field |
| `too_hard` | The search gave up, which in trials took a form with about 20 wrong answers, or half of it blank. It never settles for a larger correction |
| `pending` | It isn't clean, and hasn't been searched since the corrections were withdrawn or its request was cut off |

A survey may have 200 questions of 1,000 categories, 1,000 rules of 20 questions a side, and 10,000
forms. Its JSON may take 1 MiB, and a name or an answer 200 bytes. With 1,500 forms of 40 questions,
a correction takes about 30 ms. With 10,000 of 200, it takes about a second, or ten if every rule is
as large as it may be.

## What's proved, and what isn't

**Proved,** of every change that any route can make to the stored data (src/promises.stet), assuming
that the store itself works:
- Every stored correction passes every rule of the survey as it now stands, and alters no confirmed
  field. Its values are the answers of a clean form in the same survey.
- No more corrections borrow from a form than the limit allows.
- No form is removed, no stored answer is changed, and no confirmation is lost.

**Checked at run time.** The search itself isn't proved. The first of those holds because each
correction is checked before it's saved, and a bad one would fail its request. The store also checks
every change against all three, and that only the chief changes a survey.

**Only tested:**
- That a correction is found when there is one, that it has the fewest and least trusted fields, and
  that its donor is the most similar. These are compared with trying every combination, on small
  random surveys.
- That answers are read from and written to JSON exactly, the report's counts, and who may call
  each route.
- Requests that race, crashes and disk faults, in simulation. test/run.stet runs the built server
  with 200 questions, 1,000 rules and 10,000 forms.
