# Recurring Service Rounds

Gives repeat customers regular visiting days over a four-week cycle. See SPEC.md.
