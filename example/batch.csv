transaction_id,reason_code,filing_date,case,merchant
t1,10.4,2026-03-02,007,Acme
t2,13.1,2026-04-15,008,Birch
t3,13.1,2026-12-01,009,"Smith, Jones"
