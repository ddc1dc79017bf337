.stores { max-width: 28rem }
