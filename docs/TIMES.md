# Measured times
These were measured on four cores with Postgres 15. The scripts in test/ print each request's time when they're run. They load their archives by SQL and then run `analyze`, and so should any import, since lists can time out until Postgres has its statistics.

## Projects in which next to nothing is cleared
A search, or a look for replacements, then reads the whole project once, however many placements and sets of uses there are. So its time grows with the number of items, and of people in them. The two scripts here fail if such a request takes ten seconds.

| Project | Requests | Time | Measured by |
|-|-|-|-|
| 10,000 photos of 40 people, whose forms end too soon or were withdrawn | A withdrawal, its list, the flags, a search | 0.1 s each | test/flags_among_group_photos.py |
| 20,000 photos of 30 children, whose guardian was removed | The flags with five placements, a renewal's check, a withdrawal, a search | 0.15 s each | test/flags_among_group_photos.py |
| The same | 16 requests for the flags at once, and a withdrawal among them | Under 1 s each | test/flags_among_group_photos.py |
| 15,000 photos of 30 people, of whom only the last lacks a consent, or which the publication has already | A withdrawal with up to 15 sets of uses, a search | 0.6 to 1.1 s | test/replacements_far_back.py |
| 50,000 photos of three people each, no two the same | A flagged placement, a search | 1 to 1.5 s | Hand |
| 200,000 photos of ten, from 200,000 people | A flagged placement, a search | 1.3 to 2.1 s | Hand |
| 50,000 photos of ten, all in one publication, and one of them flagged in 2,000 publications | The withdrawal, and the flags, which judge all 52,000 placements | 1.5 s and 5 s | Hand |

## Searching for a word
No index serves `q`, so a rare word reads the whole project.

| Project | Requests | Time | Measured by |
|-|-|-|-|
| 50,000 photos | A search for a rare word | Up to 0.25 s | test/words.py |
| The same, where all of their people have withdrawn | A search for a word that each has | Up to 2 s | test/words.py |
| 2,000 of the longest quotations | A page of 100 excerpts | About 1 s | test/words.py |
| 50,000 of the longest quotations | A search for a rare word | 3 to 4 s | Hand |

## The largest inputs
| Archive | Requests | Time | Measured by |
|-|-|-|-|
| 50,000 photos, 900 crowds of 1,000, and 120,000 people | A withdrawal of 2,000 placements, and a correction that touches 1,000 withdrawals, or 8,000 by one person | A few seconds at most | test/largest_inputs_and_races.py |
| A report of 2,000 placements, or of 100 crowds of 1,000 | Checking a renewal, renewing, and taking it all down | About 1 s at most | test/renewal.py |

A start takes up to about 3 ms for each withdrawal of someone who is on a page that it doesn't list, which includes those who have agreed again.
