// The second draft, compared with the first.
title: Sale of Harbor Mill, draft 2

party: Harbor Mill
party: Northgate Foods
party: First Union Bank
party: Escrow Agent
party: Ruth Okafor
party: City of Easton

unchanged: Harbor Mill -> Northgate Foods: Convey the mill and its equipment at closing.
changed: Northgate Foods -> Harbor Mill: Pay $3,600,000 at closing (was $3,800,000).
changed: Northgate Foods -> Escrow Agent: Deposit $400,000 (was $200,000).
unchanged: Escrow Agent -> Harbor Mill: Release the deposit after 18 months, less any claims.
unchanged: First Union Bank -> Northgate Foods: Lend $3,000,000 at 6.5%.
unchanged: Northgate Foods -> First Union Bank: Repay the loan, secured by the mill.
added: Ruth Okafor -> First Union Bank: Guarantee the loan personally.
added: Harbor Mill -> City of Easton: Clean up the east lot under § 4a of the permit.
removed: Northgate Foods -> City of Easton: Clean up the east lot.
removed: Harbor Mill -> Northgate Foods: Not compete for 5 years.
unchanged: City of Easton -> Northgate Foods: Transfer the water permit.
added: Escrow Agent -> Northgate Foods: Pay valid claims out of the deposit.
