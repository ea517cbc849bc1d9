# Reviews

## 2027-01-07, of 3ae63a0

### Bug: enough clean forms make one wrong answer `too_hard`
It needs a long chain of rules and thousands of clean forms, so it's rare. Nothing wrong is stored.

**Input.** Survey `s` has the questions `q0` to `q199`, each yes or no with trust 5, and a donor limit
of 1. It has 89 rules: for N from 1 to 89, when `qN` is yes, the question before it is yes.
1. Submit D, with no throughout. It's clean.
2. Submit X, with no for `q0` to `q88`, and yes for the rest. It's `proposed`: `q89` no, from D.
3. Submit 4,000 forms with yes throughout. They're clean.
4. As README.md advises once every clean form is in, send `DELETE /surveys/s/corrections`, and then
   `POST /surveys/s/corrections`.

**Right answer.** X borrows `q89` no from D again. That's still the only one-field correction, and D
is still the only form that fits, and has no loans. SPEC.md asks for that correction. The program
does allow `too_hard`, but no owner would want more clean forms to cost a form its correction.

**What it did.** After half a second the search had `searched` 1 and `proposed` 0. X is `too_hard`,
with no `fields_to_change`, and stays so when it's searched again. The report's `needed_repair` for
`q89` fell from 1 to 0. The same happens with a chain of 49 rules and 9,900 such forms. With no form
that fits, a chain of 199 and 3,000 such forms turns `no_donor` into `too_hard`.

### Gaps for the owner to decide
Each of these was seen, and none breaks a stated rule.
- **A form can be `too_hard` with far fewer than the 20 wrong answers that README.md mentions.** Give
  two questions 500 categories each, with a rule for each category that requires a yes to one of ten
  follow-up questions. A form that leaves both blank and says no to all twenty is `too_hard`, though
  four changes would do and a clean form has them. With 300 categories it's corrected.
- **A confirmation names a field, and not the answer that was heard.** If a colleague's keying slip
  changes `vat` from no to yes just before it arrives, it confirms yes, with 200. Only a call-back can
  undo that. A form that's sent again gets 409 in the same situation.
- **The report leaves out a broken rule until the search has chosen fields.** A form that's `pending`,
  `impossible` or `too_hard` adds only its blank, invalid and revised answers to `needed_repair`, so
  the counts fall after a withdrawal.
- **Lowering the limit withdraws corrections with a bare 204** (the open question in NOTES.md). Going
  from 2 to 1 and back left F2 `pending`, while F10, which came later, kept its correction.
- **Respelling a confirmed category,** as from yes to Yes, is accepted without a warning, and makes the
  forms that confirmed it `impossible`.
- **Rules that no form can pass may be stored.** Twelve questions that must all differ in 11
  categories got 201.
- **A form's JSON may take only 256 KiB.** A form within the limits on names and answers got 413: it
  had 200 confirmed answers, with 200-byte names and answers sent as `\u00e9` escapes.

### What else was tried, and held
- 400 random surveys of 80 requests each, compared after every request with a separate model that
  tries every combination: statuses, donors, ties, loans, revisions, limit changes and the report.
- Twelve callers at once, who sent forms, revisions, confirmations, searches, withdrawals and new
  limits, with four kills. No acknowledged form or revision was lost, and no donor was overdrawn.
- Odd ids and answers, repeated or misspelled JSON names, paging one form at a time, extreme limits
  and revision numbers, strangers, a removed assistant, 131 assistants, and a handover.
- Batches of 500 under 1,000 large rules, and with 200-byte names; 200 questions of 1,000 categories;
  and skip patterns and random rules with up to 9,900 clean forms, where no form with up to 15 wrong
  answers or 30 blanks was `too_hard`.
- A second server on the same data is refused. A journal that's cut in half opens with the forms
  before the cut, and the store logs that it removed a torn end.
