# A sample to start from. It isn't tax advice, or a full checklist.
year: 2026
office: Harbor Street Tax
contact: 555-0142
due: March 1, 2027

list employer: Who did you or your spouse work for in {year}?
fact got_tips for each employer: Did you get tips at {employer} that you didn't report to them?

list rental: Which properties did you rent out in {year}?
fact mortgaged for each rental: Was there a mortgage on {rental}?
fact managed for each rental: Did you pay a property manager for {rental}?
fact sold for each rental: Did you sell {rental} in {year}?

fact new_client: Is this your first year with us?
fact owns_home: Did you own your home at any time in {year}?
fact home_mortgage: Did you pay a mortgage on your home in {year}?
fact home_office: Did you use part of your home only for your own business?
fact self_employed: Did you do freelance work or run a business in {year}?
fact has_children: Did any children live with you in {year}?
fact paid_childcare: Did you pay for childcare so that you could work?
fact paid_tuition: Did anyone in your household pay college tuition in {year}?
fact marketplace_insurance: Did you buy health insurance through the Marketplace?

# No document depends on this, so it's never asked. Record it as you prepare the return.
fact sold_home: Did you sell your home in {year}?

# What --next-year keeps. Everything else starts the new year unknown.
carry employer: names
carry rental unless sold: whole list
carry mortgaged: yes or no
carry owns_home unless sold_home: yes or no
carry home_mortgage unless sold_home: yes
carry has_children: yes
reset new_client: no

document photo_id: Photo ID
  always: we have to confirm who you are
  staff: Copy it and hand it back. It must not have expired.

document prior_return: Your {last_year} tax return
  when new_client: this is your first year with us

document w2 for each employer: Form W-2 from {employer}
  always: you had wages there in {year}
  staff: Check that it says {year}. A pay stub won't do.

document tip_log for each employer: Your record of tips at {employer}
  when got_tips: you had unreported tips

document home_1098: Form 1098 (mortgage interest) for your home
  when owns_home and home_mortgage: you paid a mortgage on your home
  when owns_home and home_mortgage and self_employed and home_office: you have a home office

document property_tax: Property tax bills paid in {year}
  when owns_home: you own your home
  for each rental: you rented out {rental}
  staff: There should be one for each address.

document rent_ledger for each rental: Rent and expense records for {rental}
  when not managed: you manage it yourself

document manager_statement for each rental: Manager's year-end statement for {rental}
  when managed: you paid a property manager

document rental_1098 for each rental: Form 1098 (mortgage interest) for {rental}
  when mortgaged: it has a mortgage

document closing for each rental: Closing statement for the sale of {rental}
  when sold: you sold it in {year}

document business_books: Business income and expense records
  when self_employed: you worked for yourself

document utility_bills: Utility bills for your home
  when self_employed and home_office: you have a home office

document childcare_receipts: Childcare receipts
  when has_children and paid_childcare: you paid for childcare
  staff: They need the provider's name, address and tax ID.

document form_1098t: Form 1098-T (tuition)
  when paid_tuition: your household paid tuition

document form_1095a: Form 1095-A (Marketplace insurance)
  when marketplace_insurance: you had Marketplace insurance
