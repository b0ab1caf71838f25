{"code":"13.1","window_days":30,"runs_from":"delivery"}
