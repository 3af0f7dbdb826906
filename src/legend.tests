import ./samples { key_for, sale }

test "the key names every party and obligation, and the textures in use" {
  expect printed(key_for(sale, :a4)) == """
    Sale

    parties
    bu Buyer
      on sheet 1
    se Seller
      on sheet 1

    lines
    an arrow points to the party that is owed
    solid means unchanged
    dashed means changed

    obligations
    1 bu to se changed sheet 1
      Pay $5.
    2 se to bu unchanged sheet 1
      Deliver.

    """
}

test "a deal with no obligations only lists its parties" {
  expect printed(key_for("party: Ann", :a4)) == "parties\nan Ann\n  on sheet 1\n"
}

test "a comparison lists its changes first, and gives a changed obligation's old wording" {
  before = """
    title: Mill, draft 2
    party: Buyer
    party: Dana Reyes
    party: Seller
    owes: Buyer -> Seller: Pay $6.
    owes: Dana Reyes -> Buyer: Not compete.
    owes: Seller -> Buyer: Deliver it soon.
    """
  now = """
    party: First Bank
    party: Seller
    party: Buyer
    owes: First Bank -> Buyer: Lend.
    owes: Seller -> Buyer: Deliver it now.
    owes: Buyer -> Seller: Pay $5.
    """
  key = printed(key_for(now, :tabloid, after: [before]))
  expect key.starts_with("""
    changes
    since Mill, draft 2
    changed 1 3
    added 4
    removed 2
    parties added fb
    parties removed dr

    parties

    """)
  expect key.ends_with("""
    obligations
    1 bu to se changed sheet 1
      Pay $5.
    1 was
      Pay $6.
    2 dr to bu removed sheet 1
      Not compete.
    3 se to bu changed sheet 1
      Deliver it now.
    3 was
      Deliver it soon.
    4 fb to bu added sheet 1
      Lend.

    """)
}

test "a comparison that finds nothing says so" {
  parties = "\n\nparties\nan Ann\n  on sheet 1\n"
  expect printed(key_for("party: Ann", :a4, after: ["party: ANN"])) == "changes\nnone{parties}"
  expect printed(key_for("title: B\nparty: Ann", :a4, after: ["title: A\nparty: Ann"]))
    == "B\n\nchanges\nsince A\nnone{parties}"
}

test "renamed parties end the changes, and each has its old name as the previous draft spelled it" {
  before = "party: Newco\nparty: Seller\nparty: Lender"
  now = "renamed: LENDER -> First Bank\nparty: Ann\nrenamed: newco -> Falcon"
  expect printed(key_for(now, :tabloid, after: [before.upper_ascii(), before])) == """
    changes
    parties added an
    parties removed se
    parties renamed ne le

    parties
    ne Falcon
      on sheet 1
    ne was
      Newco
    se Seller
      on sheet 1
    le First Bank
      on sheet 1
    le was
      Lender
    an Ann
      on sheet 1

    """
}

test "a renaming isn't mentioned if it's in an earlier draft, or only changes the case" {
  unchanged = "changes\nnone\n\nparties\nan CY\n  on sheet 1\n"
  now = each("party: CY", "renamed: cy -> CY")
  expect printed(key_for(now, :a4, after: ["party: Ann", "renamed: Ann -> Cy"])) == unchanged
}
