{"items":[{"month":"2026-02","voyage":"V1","change":{"revenue":50000.00,"fuel_cost":0.00,"profit":50000.00,"fuel_tonnes":0.000,"short_tonnes":0.000,"short_cost":0.00},"cause":{"id":"066481f7247b90851413dfff41f90170","ship":"A","event":{"type":"freight","voyage":"V1","reference":"F2","amount":100000.00},"posted_by":"CHEN","posted_at":"2027-01-07T22:00:20.186Z"}}]}
