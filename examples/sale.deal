title: Sale of a mill
party: Buyer
party: Seller
unchanged: Seller -> Buyer: Convey the mill.
changed: Buyer -> Seller: Pay $3,600,000 (was $3,800,000).
