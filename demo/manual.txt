# The screenshots of the Ledgerly manual.

undo click Reports -> back

routine open: label
  click {label}
  undo click {label} -> back

routine invoice-form
  do open: Invoices
  do open: New invoice

routine invoice-for: customer
  do invoice-form
  fill Customer = {customer}
  undo fill Customer = {customer} -> fill Customer =

routine settings: page
  do open: Settings
  do open: {page}

routine team
  do settings: Team

picture dashboard

picture invoice-form
  do invoice-form

picture invoice-customer
  do invoice-for: Hopper & Co

# Sending an invoice can't be undone.
picture invoice-sent
  do invoice-for: Hopper & Co
  click Send

picture reports
  click Reports

picture profile
  do settings: Profile

picture team
  do team

picture team-invited
  do team
  fill E-mail = grace@example.com
  click Invite
