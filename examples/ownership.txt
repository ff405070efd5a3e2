# Constructors and getters return a new reference, apart from list_get.
returns make_*
returns *_get
neither list_get
steals list_set
