# Photos Cleared for Publication

An HTTP service, on Postgres, that finds a charity's photos and quotations for which everyone involved has consented to the intended use, and flags the pages that a withdrawal affects.
