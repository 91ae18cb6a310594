# Domain Change Rehearsal

An HTTP service that checks proposed domain records against a host's rules, and works out which old
and new answers visitors could see during a move.
