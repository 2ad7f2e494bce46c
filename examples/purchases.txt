directors = Sato, Suzuki
managers = Tanaka, Ito, Kato

approve: two directors
approve: one director and two managers
