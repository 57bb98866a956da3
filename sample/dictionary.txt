# These entries are made up to show the format. They aren't a record of Nicaraguan Sign Language.

shapes 1 5 B G O V
places pecho centro sien-ipsi/sien-contra interlocutor a b
moves  toque abajo aleteo arco hacia-ipsi/hacia-contra
faces  neutra pregunta negación triste

default ms=400 face=neutra gaze=interlocutor

sign YO      shape=1 place=pecho move=toque ms=200
sign IX      shape=1 place=centro ms=200
sign IR      shape=1 place=centro move=arco
sign SABER   shape=B place=sien-ipsi move=toque
sign PÁJARO  shape=G place=centro move=aleteo
sign ÁRBOL   shape=5 place=centro ms=500
sign TRISTE  shape=5 place=pecho move=abajo face=triste
sign CASA    shape=B place=centro move=hacia-ipsi ms=500 mirror
sign LEER    shape=V place=centro move=abajo base-shape=B
sign DAR     shape=O~5 place=pecho~interlocutor ms=600
