# The weak hand stays in CASA's shape while the other goes on, and a question spans two signs.
(1) CASA@casa=a {nd YO [pregunta <casa IR@casa> IX@b]}

# A left-handed signer, two signs at once, and two expressions at once.
(2) /left ÁRBOL/nd & PÁJARO@a/700 _/150 \
    [negación SABER/2h TRISTE]

# I give it to Ana, and she gives it to someone else. Each DAR is one sign, which opens as it travels.
(3) DAR@~ana=a DAR@ana~centro~b

# The clip lasts 2.4 seconds, so the dictionary's lengths are stretched to fill it.
(4) /left /total=2400 YO IR CASA
