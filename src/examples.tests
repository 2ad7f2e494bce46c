// The files in examples/, and what several tests expect to be printed for them.

pub const purchases: Str = embed "../examples/purchases.txt"

pub const purchases_answer = """
  Interchangeable approvers:
    Sato, Suzuki
    Tanaka, Ito, Kato

  These points approve exactly the same groups as the rules.

    Approver        Points
    Sato                 2
    Suzuki               2
    Tanaka               1
    Ito                  1
    Kato                 1
    Needed to pass       4

  """

// This is the example in SPEC.md, with an auditor who never matters.
pub const ringi: Str = embed "../examples/ringi.txt"

pub const ringi_classes = """
  Interchangeable approvers:
    Tanaka, Ito, Kato
    Abe, Ono, Ueda


  """

pub const ringi_evidence = """
  No points can match these rules.

  Each of these groups is approved:
    Sato, Tanaka, Ito
    Abe, Ono, Ueda

  They can trade members to form these groups, which all fail:
    Tanaka, Ito, Abe
    Sato, Ono, Ueda

  Trading doesn't change their combined points, so with any points, at least one
  of the new groups would pass.


  """

// This comes before the split or the safe points.
pub const ringi_opening =
  ringi_classes + "Consent never matters, so zero points:\n  Mori\n\n" + ringi_evidence
