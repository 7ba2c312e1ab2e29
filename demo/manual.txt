# The screenshots of the Ledgerly manual.

undo click Invoices -> back
undo click New invoice -> back
undo click Reports -> back
undo click Settings -> back
undo click Profile -> back
undo click Team -> back
undo fill Customer = Hopper & Co -> fill Customer =

picture dashboard

picture invoice-form
  click Invoices
  click New invoice

picture invoice-customer
  click Invoices
  click New invoice
  fill Customer = Hopper & Co

# Sending an invoice can't be undone.
picture invoice-sent
  click Invoices
  click New invoice
  fill Customer = Hopper & Co
  click Send

picture reports
  click Reports

picture profile
  click Settings
  click Profile

picture team
  click Settings
  click Team

picture team-invited
  click Settings
  click Team
  fill E-mail = grace@example.com
  click Invite
