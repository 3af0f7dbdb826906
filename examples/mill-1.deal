title: Mill, draft 1

party: Buyer
party: Seller
party: Dana Reyes

owes: Seller -> Buyer: Convey the mill.
owes: Buyer -> Seller: Pay $3,800,000 at closing.
owes: Dana Reyes -> Buyer: Not compete for 5 years.
