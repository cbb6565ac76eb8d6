// Has `stet prove` prove the rules of NOTES.md that need a theorem of their own. Each module states
// its rule's terms, then the theorem, then the lemmas. Rules 1 to 5 and 15 need none, since they're
// claims of `Report.of`, which these theorems start from.
import ./rules/advice    // Rule 6
import ./rules/requests  // Rule 7
import ./rules/surplus   // Rule 8
import ./rules/charges   // Rule 9
import ./rules/cents     // Rule 10
import ./rules/rows      // Rule 11
import ./rules/refunds   // Rules 12 and 13
import ./rules/failures  // Rule 14
