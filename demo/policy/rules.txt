# Who owns what. The last rule that covers a file wins.
owner consultancy  src/util src/net include/acme
owner client       src/billing include/acme/log.h include/acme/tenant.h
permit consultancy

term Acme "Blue Heron"

share src/util src/net
search include
public stdio.h stddef.h

# This one is in Windows-1252, so a person has read it.
checked src/util/AUTHORS

# The client's logger stays behind, and this one goes in its place.
stand-in include/acme/log.h  stand-ins/log.h

# The open project's layout.
move include/acme  include/toolbox
move src/util      lib
move src/net       lib/net

# The client's prefix gives way to the open project's.
reword acme_  toolbox_

# The open project's licence notice goes at the top of each source file.
notice notice.txt  *.c *.h
