# holdover

Plans GNSS antenna maintenance, and mails each site its latest safe restoration time.
