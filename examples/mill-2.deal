title: Mill, draft 2

party: Bank Union
party: Buyer
party: Seller

owes: Bank Union -> Buyer: Lend $3,000,000.
owes: Seller -> Buyer: Convey the mill.
owes: Buyer -> Seller: Pay $3,600,000 at closing.
