{"days":[{"date":"2035-04-01","activity":"at_home","km":0,"night":"home"},{"date":"2035-04-02","activity":"at_home","km":0,"night":"home"},{"date":"2035-04-03","activity":"show","hall":"ashby","location":{"latitude":52.3,"longitude":-2},"km":88,"night":"home"},{"date":"2035-04-04","activity":"at_home","km":0,"night":"home"},{"date":"2035-04-05","activity":"at_home","km":0,"night":"home"},{"date":"2035-04-06","activity":"at_home","km":0,"night":"home"},{"date":"2035-04-07","activity":"at_home","km":0,"night":"home"},{"date":"2035-04-08","activity":"at_home","km":0,"night":"home"},{"date":"2035-04-09","activity":"at_home","km":0,"night":"home"},{"date":"2035-04-10","activity":"at_home","km":0,"night":"home"},{"date":"2035-04-11","activity":"at_home","km":0,"night":"home"},{"date":"2035-04-12","activity":"at_home","km":0,"night":"home"},{"date":"2035-04-13","activity":"at_home","km":0,"night":"home"},{"date":"2035-04-14","activity":"at_home","km":0,"night":"home"},{"date":"2035-04-15","activity":"at_home","km":0,"night":"home"},{"date":"2035-04-16","activity":"at_home","km":0,"night":"home"},{"date":"2035-04-17","activity":"at_home","km":0,"night":"home"},{"date":"2035-04-18","activity":"at_home","km":0,"night":"home"},{"date":"2035-04-19","activity":"at_home","km":0,"night":"home"},{"date":"2035-04-20","activity":"at_home","km":0,"night":"home"}],"days_at_home":19,"total_km":88,"statement":{"fees":[{"date":"2035-04-03","hall":"ashby","amount":300.00}],"costs":[{"date":"2035-04-03","kind":"fuel","amount":22.00}],"total_fees":300.00,"total_costs":22.00,"earnings":278.00},"unsuccessful":[{"hall":"cedar","reason":"distance"}],"canceled":[]}