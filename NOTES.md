# Notes

## Open questions about the spec
- **Fewest fields, or least trusted?** The spec asks for both, and they can disagree: one trusted
  field against two doubtful ones. The fewest fields win, and trust decides among sets of that size.
- **What if no clean form has values that fit the smallest set?** The form waits for a donor, and
  names the fields. The service doesn't invent a value, or change more fields to suit a donor.
- **What counts as one loan?** One standing correction, however many fields it borrows. A correction
  that's withdrawn gives its loan back.
- **Can a confirmation be taken back?** No, by nobody, since the spec says "never". So a field that's
  confirmed by mistake stays as it was answered.

## What must always hold
1. A proposed correction passes every rule, as the rules stand now.
2. A proposed correction never alters a field that was confirmed with the respondent.
3. The original answers are kept exactly.
4. No clean form lends its values more often than the stored limit permits.
5. Every replacement is a real answer from a clean form of the same survey.
6. No correction changes more fields than it has to, or more trusted ones.
7. Only the chief changes the rules, and nobody outside the office sees a form.
