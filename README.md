# Cable Consortium Cash Calls

An HTTP service on Postgres that matches members' advance payments to a cable's actual costs, segment by segment.
