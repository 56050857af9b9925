Network: Rome Guest
