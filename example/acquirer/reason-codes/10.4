{"code":"10.4","window_days":60,"runs_from":"transaction"}
