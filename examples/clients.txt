year: 2026

client okafor: Ada Okafor
  new_client: no
  owns_home: yes (carried over)
  home_mortgage: yes (carried over)
  sold_home: no
  has_children: no (carried over)
  self_employed: no
  marketplace_insurance: no
  employer: Acme Corp (carried over)
  employer: Bluebird Cafe
  got_tips for Acme Corp: no
  rental: 12 Elm Street (carried over)
  rental: no others
  mortgaged for 12 Elm Street: no (carried over)
  sold for 12 Elm Street: no
  received: w2 for Acme Corp

# We know nothing about him yet.
client reyes: Tomás Reyes
  new_client: yes

# Everything is known, and she has brought it all in.
client lindqvist: Maja Lindqvist
  new_client: no
  owns_home: no
  has_children: no
  self_employed: yes
  home_office: no
  paid_tuition: no
  marketplace_insurance: no
  employer: none
  rental: none
  received: photo_id
  received: business_books
