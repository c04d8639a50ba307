tune,derived_from
Morning Bell,
Morning Bell Bossa,Morning Bell
Morning Bell Brass,Morning Bell
Three-Note Bell,Morning Bell Brass
Open Road,
Open Road Acoustic,Open Road
Open Road Synth,Open Road
Pocket Polka,
Pocket Polka Whistled,Pocket Polka
