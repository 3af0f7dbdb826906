import ./samples { key_for, sale }

test "the key names every party and obligation, and the textures in use" {
  expect printed(key_for(sale, :a4)) == """
    Sale

    parties
    bu Buyer
      on sheet 1
    se Seller
      on sheet 1

    lines
    an arrow points to the party that is owed
    solid means unchanged
    dashed means changed

    obligations
    1 bu to se changed sheet 1
      Pay $5.
    2 se to bu unchanged sheet 1
      Deliver.

    """
}

test "a deal with no obligations only lists its parties" {
  expect printed(key_for("party: Ann", :a4)) == "parties\nan Ann\n  on sheet 1\n"
}
