# Cooperative Minutes Checker

Checks a cooperative's meeting records against its own bylaws.
