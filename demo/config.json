{
  "slots": 6,
  "poll_seconds": 1,
  "window_polls": 4,
  "queues": [
    {
      "name": "mail",
      "probe": ["./probe", "mail"],
      "worker": ["./worker", "mail", "0.2"],
      "min": 1,
      "target_wait_seconds": 5,
      "warm_up_seconds": 1
    },
    {
      "name": "video",
      "probe": ["./probe", "video"],
      "worker": ["./worker", "video", "1"],
      "target_wait_seconds": 5,
      "warm_up_seconds": 1
    }
  ]
}
