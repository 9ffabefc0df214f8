# Ad Trial Coach

An HTTP service that guides a search advertiser through rounds of an ad trial, allowing for purchases that arrive days after the click.

    stet build && tmp/main    # serves http://127.0.0.1:8080, and keeps its data in data/
