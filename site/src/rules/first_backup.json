{"daily_test_wafer_log":{"entries":[{"number":1,"date":"2021-03-01","wafer":{"center":100.50,"top":101.50,"right":100.50,"bottom":99.50,"left":100.50},"operator":"","note":"","earlier_readings":[]},{"number":2,"date":"2021-03-02","wafer":{"center":99.50,"top":100.70,"right":99.50,"bottom":98.30,"left":99.50},"operator":"","note":"","earlier_readings":[]},{"number":3,"date":"2021-03-03","wafer":{"center":100.50,"top":101.50,"right":100.50,"bottom":99.50,"left":100.50},"operator":"","note":"","earlier_readings":[]},{"number":4,"date":"2021-03-04","wafer":{"center":99.50,"top":100.70,"right":99.50,"bottom":98.30,"left":99.50},"operator":"","note":"","earlier_readings":[]},{"number":5,"date":"2021-03-05","wafer":{"center":100.50,"top":101.50,"right":100.50,"bottom":99.50,"left":100.50},"operator":"","note":"","earlier_readings":[]},{"number":6,"date":"2021-03-06","wafer":{"center":99.50,"top":100.70,"right":99.50,"bottom":98.30,"left":99.50},"operator":"","note":"","earlier_readings":[]},{"number":7,"date":"2021-03-07","wafer":{"center":100.50,"top":101.50,"right":100.50,"bottom":99.50,"left":100.50},"operator":"","note":"","earlier_readings":[]},{"number":8,"date":"2021-03-08","wafer":{"center":99.50,"top":100.70,"right":99.50,"bottom":98.30,"left":99.50},"operator":"","note":"","earlier_readings":[]},{"number":9,"date":"2021-03-09","wafer":{"center":100.50,"top":101.50,"right":100.50,"bottom":99.50,"left":100.50},"operator":"","note":"","earlier_readings":[]},{"number":10,"date":"2021-03-10","wafer":{"center":99.50,"top":100.70,"right":99.50,"bottom":98.30,"left":99.50},"operator":"","note":"","earlier_readings":[]},{"number":11,"date":"2021-03-12","wafer":{"center":104.00,"top":105.10,"right":104.00,"bottom":102.90,"left":104.00},"operator":"","note":"","earlier_readings":[]},{"number":12,"date":"2021-03-11","wafer":{"center":100.00,"top":101.10,"right":100.00,"bottom":98.90,"left":100.00},"operator":"","note":"","earlier_readings":[]},{"number":13,"date":"2021-03-12","wafer":{"center":105.00,"top":106.10,"right":105.00,"bottom":103.90,"left":105.00},"operator":"","note":"","earlier_readings":[]},{"number":14,"date":"2021-03-12","wafer":{"center":100.50,"top":101.50,"right":100.50,"bottom":99.50,"left":100.50},"operator":"","note":"","earlier_readings":[]},{"number":15,"date":"2021-03-12","wafer":{"center":99.50,"top":100.70,"right":99.50,"bottom":98.30,"left":99.50},"operator":"","note":"","earlier_readings":[]},{"number":16,"date":"2021-03-12","wafer":{"center":100.50,"top":101.50,"right":100.50,"bottom":99.50,"left":100.50},"operator":"","note":"","earlier_readings":[]},{"number":17,"date":"2021-03-12","wafer":{"center":99.50,"top":100.70,"right":99.50,"bottom":98.30,"left":99.50},"operator":"","note":"","earlier_readings":[]},{"number":18,"date":"2021-03-12","wafer":{"center":100.50,"top":101.50,"right":100.50,"bottom":99.50,"left":100.50},"operator":"","note":"","earlier_readings":[]},{"number":19,"date":"2021-03-12","wafer":{"center":99.50,"top":100.70,"right":99.50,"bottom":98.30,"left":99.50},"operator":"","note":"","earlier_readings":[]},{"number":20,"date":"2021-03-12","wafer":{"center":100.50,"top":101.50,"right":100.50,"bottom":99.50,"left":100.50},"operator":"","note":"","earlier_readings":[]},{"number":21,"date":"2021-03-12","wafer":{"center":99.50,"top":100.70,"right":99.50,"bottom":98.30,"left":99.50},"operator":"","note":"","earlier_readings":[]},{"number":22,"date":"2021-03-12","wafer":{"center":100.50,"top":101.50,"right":100.50,"bottom":99.50,"left":100.50},"operator":"","note":"","earlier_readings":[]},{"number":23,"date":"2021-03-12","wafer":{"center":99.50,"top":100.70,"right":99.50,"bottom":98.30,"left":99.50},"operator":"","note":"","earlier_readings":[]},{"number":24,"date":"2021-03-12","wafer":{"center":90.00,"top":91.10,"right":90.00,"bottom":88.90,"left":90.00},"operator":"","note":"","earlier_readings":[]}],"baselines":[{"standard":{"average":{"middle":100.00,"reach":2.66},"spread":{"middle":2.20,"reach":1.06},"center":{"middle":100.00,"reach":2.66},"edge":{"middle":100.00,"reach":2.66},"spots":[100.00,101.10,100.00,98.90,100.00],"learned_from":[1,2,3,4,5,6,7,8,9,10]}},{"cause":{"id":2,"mark":{"date":"2021-03-12","after_entry":13},"work":"cleaning","note":""},"standard":{"average":{"middle":100.00,"reach":2.66},"spread":{"middle":2.20,"reach":1.06},"center":{"middle":100.00,"reach":2.66},"edge":{"middle":100.00,"reach":2.66},"spots":[100.00,101.10,100.00,98.90,100.00],"learned_from":[14,15,16,17,18,19,20,21,22,23]}}],"routine":[{"id":1,"mark":{"date":"2021-03-12","after_entry":11},"work":"part_change","note":""}],"last_maintenance_id":2}}