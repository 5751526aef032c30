# The site is deployed after hosting's limit, but within its grace, so it's cleanly undone.
deploy_site: ok after 3m
