approvers: Sato, Tanaka, Ito, Kato, Abe, Ono, Ueda, Mori

director = Sato
managers = Tanaka, Ito, Kato
section heads = Abe, Ono, Ueda
auditor = Mori

approve: one director and two managers
approve: all three section heads
