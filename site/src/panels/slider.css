input { display: block; width: 100%; height: 18px; min-height: 0; margin: 0; touch-action: pan-y pinch-zoom }
