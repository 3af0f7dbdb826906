title: Mill, draft 3

party: Bank Union
renamed: Buyer -> Falcon Holdings LLC
party: Seller

owes: Bank Union -> Falcon Holdings LLC: Lend $3,000,000.
owes: Seller -> Falcon Holdings LLC: Convey the mill.
owes: Falcon Holdings LLC -> Seller: Pay $3,600,000 at closing.
