# phonelist

A library for C that reads the phone numbers and ranges in a transfer request, checks them against a
numbering plan, and writes them back as exact prefix blocks.
