# Reviews

Both bugs below have since been fixed. So have the gaps on two blank codes, a respelled question and
the command for the limit, and the owner has settled the one on lowering the limit.

## 2027-01-07, of 3ae63a0

### Bug: enough clean forms make one wrong answer `too_hard`
It needs a long chain of rules and thousands of clean forms, so it's rare. Nothing wrong is stored.

**Input.** Survey `s` has the questions `q0` to `q199`, each yes or no with trust 5, and a donor limit
of 1. It has 89 rules: for N from 1 to 89, when `qN` is yes, the question before it is yes.
1. Submit D, with no throughout. It's clean.
2. Submit X, with no for `q0` to `q88`, and yes for the rest. It's `proposed`: `q89` no, from D.
3. Submit 4,000 forms with yes throughout. They're clean.
4. As README.md advises once every clean form is in, send `DELETE /surveys/s/corrections`, and then
   `POST /surveys/s/corrections`.

**Right answer.** X borrows `q89` no from D again. That's still the only one-field correction, and D
is still the only form that fits, and has no loans. SPEC.md asks for that correction. The program
does allow `too_hard`, but no owner would want more clean forms to cost a form its correction.

**What it did.** After half a second the search had `searched` 1 and `proposed` 0. X is `too_hard`,
with no `fields_to_change`, and stays so when it's searched again. The report's `needed_repair` for
`q89` fell from 1 to 0. The same happens with a chain of 49 rules and 9,900 such forms. With no form
that fits, a chain of 199 and 3,000 such forms turns `no_donor` into `too_hard`.

### Gaps for the owner to decide
Each of these was seen, and none breaks a stated rule.
- **A form can be `too_hard` with far fewer than the 20 wrong answers that README.md mentions.** Give
  two questions 500 categories each, with a rule for each category that requires a yes to one of ten
  follow-up questions. A form that leaves both blank and says no to all twenty is `too_hard`, though
  four changes would do and a clean form has them. With 300 categories it's corrected.
- **A confirmation names a field, and not the answer that was heard.** If a colleague's keying slip
  changes `vat` from no to yes just before it arrives, it confirms yes, with 200. Only a call-back can
  undo that. A form that's sent again gets 409 in the same situation.
- **The report leaves out a broken rule until the search has chosen fields.** A form that's `pending`,
  `impossible` or `too_hard` adds only its blank, invalid and revised answers to `needed_repair`, so
  the counts fall after a withdrawal.
- **Lowering the limit withdraws corrections with a bare 204** (the open question in NOTES.md). Going
  from 2 to 1 and back left F2 `pending`, while F10, which came later, kept its correction.
- **Respelling a confirmed category,** as from yes to Yes, is accepted without a warning, and makes the
  forms that confirmed it `impossible`.
- **Rules that no form can pass may be stored.** Twelve questions that must all differ in 11
  categories got 201.
- **A form's JSON may take only 256 KiB.** A form within the limits on names and answers got 413: it
  had 200 confirmed answers, with 200-byte names and answers sent as `\u00e9` escapes.

### What else was tried, and held
- 400 random surveys of 80 requests each, compared after every request with a separate model that
  tries every combination: statuses, donors, ties, loans, revisions, limit changes and the report.
- Twelve callers at once, who sent forms, revisions, confirmations, searches, withdrawals and new
  limits, with four kills. No acknowledged form or revision was lost, and no donor was overdrawn.
- Odd ids and answers, repeated or misspelled JSON names, paging one form at a time, extreme limits
  and revision numbers, strangers, a removed assistant, 131 assistants, and a handover.
- Batches of 500 under 1,000 large rules, and with 200-byte names; 200 questions of 1,000 categories;
  and skip patterns and random rules with up to 9,900 clean forms, where no form with up to 15 wrong
  answers or 30 blanks was `too_hard`.
- A second server on the same data is refused. A journal that's cut in half opens with the forms
  before the cut, and the store logs that it removed a torn end.

## 2027-01-07, of f9b7598
A second look at the same code, where the review above didn't look.

### Bug: a search that needs over ten seconds always gets 500, and takes its batch with it
It needs large rules and thousands of clean forms, but is within README.md's limits. Nothing wrong is
stored. The sizes at which it begins depend on the machine.

**Input.** Survey `s` has `q0` to `q197` (yes, no; trust 5), `sector` (fishing, retail; trust 9),
`boats` (none, one, several; trust 3) and a donor limit of 5. For N from 0 to 998, it has the rule
that when the 20 questions from `qN` are yes, the next 20 are yes, counting modulo 198. Its last rule
is that fishing needs one or several boats.
1. Submit D (fishing, one), with no throughout. It's clean.
2. Submit A (retail, `boats` blank) and X (fishing, none), with yes throughout. Each is `proposed`
   within 0.2 s, with a change to `boats`.
3. Submit 4,000 forms (retail, none), with yes throughout. They're clean.
4. Send `DELETE /surveys/s/corrections`, and then `POST /surveys/s/corrections`.

**Right answer.** 200, with `searched` 2 and `proposed` 2, as it is with 500 such forms. X borrows
`boats` one from D, which is still the only form that fits. NOTES.md gives a request two minutes, and
README.md describes a search that took 80 s.

**What it did.** After 10.0 s it answered 500, "this needs more CPU time than a request's limit of
250 ms: it may have been done, so check before you try again". A and X are both `pending`, and a
repeat does the same. The reply doesn't say which form is the trouble. With `?limit=1`, A is
corrected, and the next such request gets 500. So does sending X again, even after a restart.

It also happened:
- With 2,000 such forms, and with 9,900 under rules of 5 questions in `when` and 20 in `then`. With
  9,900 under rules of 3 and 10, the search passed, in 7.5 s.
- With no hard form at all: 1,000 rules of 20 questions a side, 9,999 clean forms, and one `pending`
  form with one blank, which any of them could fill. That one is near the edge, and passed once in
  four tries.

### Gaps for the owner to decide
Each of these was seen, and none breaks a stated rule.
- **Respelling a question lets a correction contradict a confirmed answer.** F had `vat` no,
  confirmed. The chief renamed `vat` to `VAT`, with 204. After a search F was proposed `VAT` yes from
  a donor, beside its confirmed `vat` no.
- **A form that's sent by mistake is there for good.** `{"answers": {}}` is accepted, borrows a whole
  form, uses up a loan and counts against every question. A clean form that's sent again with a space
  after its id is a second donor, with loans of its own.
- **An earlier form can take the only donor that fits a later one.** The limit is 1, and D1 (fishing,
  one, no) and D2 (retail, none, yes) are clean. A (fishing, one, `vat` blank) borrows from D1, so B
  (fishing, none, no) is `no_donor`, though D2 would do for A. A fresh search gives the same.
- **When two fields tie, a `no_donor` form names just one.** It named `a`, and once a donor came, the
  correction changed `b`. The report counts whichever is named.
- **A burst of faulty forms is far slower than a batch.** With 7,200 clean forms of 200 questions, 400
  were sent at once, and 139 got 500 after two minutes and were left `pending`. One search then
  corrected those and 300 more in under 5 s.
- **README.md's command for changing the limit fails on a large survey.** At 141 KB the shell said
  "Argument list too long". And a survey is shown with a `when` in every rule, so one that was stored
  just under 1 MiB got 413 when it was sent back.
- **README.md doesn't say how much memory to allow,** and nothing is ever deleted. 9,000 forms of 200
  questions took 230 MB. With `STET_MEMORY=128M`, forms got 507 after about 3,800, and searches and
  lists failed too, until the limit was raised. Nothing was lost.

### What else was tried, and held
- Data written by the built releases ef7d481 and 7002bc5 opens unchanged, and takes revisions and a
  lower limit. Those releases then refuse it, and leave it whole.
- Writes that fail for lack of room, SIGTERM during a search, and restarts after revisions that blank
  every answer or store an empty one.
- Searches beside other writers, 16 callers of the report, and 50 keying slips a second on donors.
- Code lists of up to 1,000 categories with a rule for each, left blank or answered wrongly.
- Listing 70 forms with 50 revisions of 80 KB each, cursors from another survey, idempotency keys,
  broken UTF-8, odd account names and passwords, and handovers with bad settings.
