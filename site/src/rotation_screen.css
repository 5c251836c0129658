.zone { max-width: 40rem }
